// A trip, as it's saved.
import ./home_clock { HomeClock }
import ./rota { Rota }

// A form shows the message that follows each `where`.
pub type CatName = Text
  where not it.is_blank() and it.char_count() <= 40, "Enter a name of up to 40 characters."

pub type LongText = Text where it.char_count() <= 2_000, "Keep this to 2,000 characters."

pub data Trip {
  owner_id: Text,
  cat: CatName,
  care_notes: LongText,
  zone: Text,  // Such as Europe/London.
  rota: Rota,
}

pub fn Trip.clock(self) -> HomeClock { HomeClock(@zone) }
