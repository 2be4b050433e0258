// What a visitor sees before they sign in.
import icons { Icon }
import router
import ./sign_in { SignInForm }

pub view Welcome() {
  <main class="welcome">
    <div class="pitch">
      <p class="wordmark"><Icon name={icons.signpost}/>"Halls Along the Tour"</p>
      <p class="headline">"Every hall picks its night. Every drive still fits."</p>
      <ol>
        <li><b>"The performer"</b> " sets her dates, her driving times and her limits."</li>
        <li>
          <b>"Each hall"</b> " sees only the nights that she can get there, and reserves one."
        </li>
        <li><b>"If a hall cancels,"</b> " the date book shows who else could fill the night."</li>
      </ol>
    </div>
    <div class="door">
      if router.segments().first() == "join" {
        <p class="alert sign-in">
          "You've been invited to choose a night for your hall. Sign in, or create an account."
        </p>
      }
      <SignInForm/>
    </div>
  </main>
}
