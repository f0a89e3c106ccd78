// The letter about a change, which says how the trip now stands for its reader.
part of letters

// What would do harm if they skimmed past it comes first.
pub fn update(trip: Trip, user_id: Str, news: News, link: Href, now: Minute) -> Letter {
  draft = Update(trip, user_id, news, now)
  sections = [
    draft.stay_away_section(),
    draft.rewritten_section(),
    draft.recalled_section(),
    draft.marked_section(),
    draft.mended_section(),
    draft.wanted_section(),
    draft.own_visits_section(),
  ]

  with_link(draft.subject(), sections.join(""), link)
}

// All that the subject and the sections are written from.
type Update {
  trip: read Trip,
  news: read News,
  reader: Reader,
  now: Minute,
  lost: List<Slot>,    // These were the reader's.
  moved: List<Slot>,   // These have another time than the reader had.
  wanted: List<Slot>,  // These need someone.
  called_off: List<Int>,
  mentions: Mentions,
}

fn Update.new(trip: Trip, user_id: Str, news: News, now: Minute) -> Update {
  Update {
    trip,
    news,
    reader: if user_id == trip.owner_id { :owner } else { :helper },
    now,
    lost: news.lost_visits(trip.rota, user_id),
    moved: trip.rota.visits.filter_map(it => if news.has_moved(it) { some(it.slot) } else { none }),
    wanted: trip.rota.wanted(now),
    called_off: called_off_visits(trip, user_id, now, remarked: news.remarked),
    mentions: mentions(trip, user_id, news, now),
  }
}

// The indexes of the confirmed visits that concern the reader, and aren't made or called off.
data Mentions {
  recalled: List<Int>,  // These were called off.
  coming: List<Int>,
  marked: List<Int>,  // These are too soon or too late.
  mended: List<Int>,  // These were, and no longer are.
}

fn mentions(trip: Trip, user_id: Str, news: News, now: Minute) -> Mentions {
  // Nothing asks anyone to come to a visit that's called off.
  spec shown = trip.rota
  claim every i in result.recalled + result.coming + result.marked + result.mended {
    not status.is_called_off(shown, i)
  }

  rota = trip.rota
  standing = trip.visits_concerning(user_id).filter(i => {
    rota.visits[i].report is none and not status.is_called_off(rota, i)
  })

  recalled = standing.filter(i => news.were_called_off.has(rota.visits[i].slot))
  coming = standing.filter(i => status.is_to_come_or_marked(rota, i, now))
  Mentions {
    recalled,
    marked: standing.filter(i => status.mark(rota, i, now) is not none),
    mended: coming.filter(i => {
      news.remarked.has(rota.visits[i].slot)
        and rota.due_hours(i).has(rota.visits[i].time)
        and not recalled.has(i)
    }),
    coming,
  }
}

// ## The subject

// It names the first of these that applies.
fn Update.subject(self) -> Text {
  cat = @trip.cat
  has_lost_or_moved = not @lost.is_empty() or @has_any(@mentions.coming, among: @moved)
  is_newly_called_off = @has_any(@called_off, among: @news.remarked)
  is_recalled = not @mentions.recalled.is_empty()
  if @news.rewritten is some(topic) {
    if has_lost_or_moved or is_newly_called_off or is_recalled {
      return "Your visits and the {topic.label} for {cat} have changed"
    }

    return "The {topic.label} for {cat} have changed"
  }

  visit = if @reader is :owner { "A visit" } else { "Your visit" }
  if has_lost_or_moved { return "Your visits for {cat} have changed" }
  if is_newly_called_off { return "{visit} to {cat} is called off" }
  if is_recalled { return "{visit} to {cat} is no longer called off" }
  if @has_any(@mentions.marked, among: @news.remarked) { return "A visit to {cat} is off schedule" }
  if not @mentions.mended.is_empty() { return "A visit to {cat} is back on schedule" }
  if not @wanted.is_empty() { return "{cat} needs a visitor" }
  "Visits for {cat}"
}

fn Update.has_any(self, indexes: [Int], among: [Slot]) -> Bool {
  indexes.any(i => among.has(@trip.rota.visits[i].slot))
}

// ## The sections, each of which is empty if it has nothing to say

fn Update.stay_away_section(self) -> Text {
  heading = if @reader is :owner { "Called off:" } else { stay_away_heading }
  text = list(heading, slot_lines(@lost) + @lines(@called_off))
  if @called_off.is_empty() { text } else { text + once_called_off(@reader) }
}

table once_called_off(reader: Reader) -> Str {
  :owner  => "Ask the vet about the next dose.\n\n"
  :helper => "Another dose would be too soon. If you've already been, tick it off with the time that you came.\n\n"
}

fn Update.rewritten_section(self) -> Text {
  topic = @news.rewritten else return ""
  "The {topic.label} have changed. Read them on the trip before your next visit.\n\n"
}

// A helper is only asked to come at a time that's right, and hasn't long passed.
fn Update.recalled_section(self) -> Text {
  statuses = @mentions.recalled.map(i => status.of_visit(@trip.rota, i, @now))
  is_asked = @reader is :helper and statuses.all(it => it is :covered)
  heading = if is_asked { "Please come after all on:" } else { "No longer called off:" }
  text = list(heading, @lines(@mentions.recalled))
  if not statuses.has(:overdue) { return text }
  text + "That time has passed, so check the trip before anyone goes.\n\n"
}

fn Update.marked_section(self) -> Text {
  if @mentions.marked.is_empty() { return "" }
  heading = "Off schedule, going by when the visit before was really made:"
  list(heading, @lines(@mentions.marked)) + how_to_mend(@reader)
}

fn Update.mended_section(self) -> Text {
  list("Back within the vet's limits:", @lines(@mentions.mended))
}

fn Update.wanted_section(self) -> Text { list("Nobody is coming on:", slot_lines(@wanted)) }

fn Update.own_visits_section(self) -> Text {
  if @reader is :owner { return "" }
  if @mentions.coming.is_empty() { return "You have no confirmed visits ahead.\n\n" }
  list("Your visits, by the clocks in {@trip.zone}:", @lines(@mentions.coming)) + "{read_first}\n\n"
}

fn Update.lines(self, indexes: [Int]) -> List<Text> {
  time_lines(@trip, indexes, @now, moved: @moved)
}

fn slot_lines(slots: [Slot]) -> List<Text> { slots.map(slot => "- {slot.label()}\n") }
