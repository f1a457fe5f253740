// What a visitor sees.
import icons { Icon }
import ./layout { Seal }
import ./sign_in { SignInForm }

pub view Welcome() {
  <main class="welcome">
    <div class="stack">
      <p class="desk"><Seal/>"The question desk for Japanese home cooking"</p>
      <h1>"What can I use instead?"</h1>
      <p class="pitch">
        "No mirin for miles? Tell us what's missing, and an editor will answer with something that's already in your kitchen."
      </p>
      <ol>
        <li><Icon name={icons.message_circle_plus}/>"Say what the ingredient is there for."</li>
        <li><Icon name={icons.refrigerator}/>"Tick what you have, and what you avoid."</li>
        <li><Icon name={icons.stamp}/>"Get a checked answer, measured for your dish."</li>
      </ol>
    </div>
    <SignInForm/>
  </main>
  <div class="waves"></div>
}
