// The first screen has the classes that someone is in, and the ways into another.
import router
import ../../src/account
import ../../src/classes { ClassCard }
import ../../src/players
import ./class_frame { byline }
import ./layout { Field, Shell }

view HomeScreen() at "/" in Shell {
  live mine = await Server.classes.mine()
  live me = await Server.account.me()

  <h1>"Your classes"</h1>
  <div class="with-aside">
    <div class="stack">
      for card in @mine key card.info.id { <ClassLink card={card}/> }
      if @mine.is_empty() {
        <div class="empty">
          <p>"You aren't in a class yet."</p>
          <a href="/practice">"Warm up at the practice desk"</a>
        </div>
      }
    </div>
    <aside class="stack">
      <JoinForm/>
      if @me?.is_staff == true { <NewClassForm/> }
    </aside>
  </div>
}

view ClassLink(card: ClassCard) {
  live info = card.info

  <a class="card class-card" href="/classes/{@info.id}">
    <div>
      <h2>{@info.name}</h2>
      <p class="muted">{byline(@info)}</p>
    </div>
    if card.waiting > 0 {
      <span class="badge urgent">
        "{card.waiting} to {if @info.is_tutor { "judge" } else { "answer" }}"
      </span>
    }
  </a>
}

view JoinForm() {
  <form
    class="card"
    on.submit={
      id = await Server.players.join(form)
      router.push("/classes/{id}")
    }
  >
    <h2>"Join a class"</h2>
    <Field label="Code from your tutor" name="code" required autocomplete="off" spellcheck="false"/>
    <button>"Join the class"</button>
  </form>
}

view NewClassForm() {
  <form
    class="card"
    on.submit={
      id = await Server.classes.open(form)
      router.push("/classes/{id}/players")
    }
  >
    <h2>"Open a class"</h2>
    <Field label="Class name" name="name" required autocomplete="off"/>
    <button>"Open the class"</button>
  </form>
}
