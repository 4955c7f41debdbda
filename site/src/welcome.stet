// What a visitor sees in place of any screen that needs an account.
import ../../share/alphabet { welsh }
import ./line_up { LineUp }
import ./sign_in { SignInForm }

pub view Welcome() {
  <div class="welcome">
    <div class="stack">
      <h1>"One sets half a line." <br/> "The rest answer it."</h1>
      <p class="lead">
        "Cynghanedd is the Welsh craft of echoing consonants across a line of verse. Learn it as the poets do, in a match."
      </p>
      <figure>
        <LineUp half_line="Gardd y llan" answer="gwyrdd y llwyn" alphabet={welsh} form={:strict}/>
        <figcaption>
          <span class="verse">"Gardd y llan, gwyrdd y llwyn"</span>
          <small class="muted">"The church garden, the green of the grove"</small>
        </figcaption>
      </figure>
      <a href="/practice">"Try one yourself, with no account"</a>
    </div>
    <SignInForm/>
  </div>
  <ol class="steps">
    <li><h2>"Set"</h2><p>"A player posts half a line for the class."</p></li>
    <li><h2>"Answer"</h2><p>"Rivals echo its consonants in order, each in secret."</p></li>
    <li><h2>"Judge"</h2><p>"The tutor reads the answers without names, and picks a winner."</p></li>
  </ol>
}
