// The first screen has the classes that someone is in.
import ../../src/account
import ../../src/classes
import ./layout { Field, Layout }

view HomeScreen() at "/" in Layout {
  live cards = await Server.classes.mine()
  live is_tutor = await Server.account.is_staff()

  <header>
    <h1>"Your classes"</h1>
    <button on.click={Server.sign_out("/")}>"Sign out"</button>
  </header>
  for card in @cards {
    <div class="card class-card"><h2>{card.name}</h2><p>"with {card.tutor}"</p></div>
  }
  if @is_tutor {
    <form on.submit={_ = await Server.classes.open(form)}>
      <Field label="Class name" name="name" required/>
      <button>"Open the class"</button>
    </form>
  }
}
