// The first screen has the classes that someone is in.
import ../../src/account
import ../../src/classes
import ./layout { Field, Shell }

view HomeScreen() at "/" in Shell {
  live cards = await Server.classes.mine()
  live me = await Server.account.me()

  <header>
    <h1>"Your classes"</h1>
  </header>
  for card in @cards {
    <div class="card class-card"><h2>{card.name}</h2><p>"with {card.tutor}"</p></div>
  }
  if @me?.is_tutor == true {
    <form on.submit={_ = await Server.classes.open(form)}>
      <Field label="Class name" name="name" required/>
      <button>"Open the class"</button>
    </form>
  }
}
