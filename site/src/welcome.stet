// What a visitor sees, at any address, until they sign in.
import icons { Icon }
import router
import ./sign_in { SignInForm }

pub view Welcome() {
  <main class="welcome">
    <div class="pitch">
      <span class="cat-mark"><Icon name={icons.cat}/></span>
      <h1>"Visits for an Old Cat"</h1>
      <p class="lead">
        "Turn your friends' free hours into a run of visits, spaced the way the vet asked."
      </p>
      <ul>
        <li><Icon name={icons.luggage}/>"Post your trip, with the shortest and longest gap."</li>
        <li><Icon name={icons.clock}/>"Friends offer a window for any morning or evening."</li>
        <li>
          <Icon name={icons.key_round}/>"You pick and confirm. They get a time, and the way in."
        </li>
      </ul>
    </div>
    <div class="stack">
      if router.segments().first() == "join" {
        <p class="alert primary">
          "A friend has asked for help with their cat. Sign in or create an account to see the visits."
        </p>
      }
      <SignInForm/>
    </div>
  </main>
}
