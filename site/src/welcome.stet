// What a visitor sees, beside the form that signs them in.
import icons { Icon }
import ./sign_in { SignInForm }

pub view Welcome() {
  <main class="welcome">
    <div class="stack pitch">
      <h1>"Grass Until When"</h1>
      <p class="lead">
        "See how long each paddock on offer would feed your herd, and what a day there really costs once the trucks are paid."
      </p>
      <ul>
        <li>
          <Icon name={icons.fence}/>"Landholders offer paddocks, with their feed in grazing days."
        </li>
        <li>
          <Icon name={icons.truck}/>
          "Owners enter calves, cows and bulls, add a trucking quote, and compare."
        </li>
        <li>
          <Icon name={icons.handshake}/>
          "Both agree on the dates. No feed is promised twice, and no two owners share a paddock."
        </li>
      </ul>
    </div>
    <SignInForm/>
  </main>
}
