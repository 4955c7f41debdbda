// Signing out, which leaves no typing on the device, since a rival may use it next.
import calls { Call }
import drafts
import notices

pub fn sign_out() {
  if drafts.all.any(it => it.path.starts_with("/rounds/")) {
    _ = Storage.set(:device, gave_up_key(), "")
  }

  // app.stet's setting has Stet erase these too, but only after it has waited for a stuck send.
  // The browser may be killed meanwhile.
  for key in Storage.keys(:unsent) { _ = Storage.set(:unsent, key, none) }
  Server.sign_out("/")
}

// If a send was stuck, Stet warns of an unsaved change at the account's next sign-in. But they gave
// that text up by signing out, and its round shows what was saved.
task drop_warning {
  if Storage.get(:device, gave_up_key()) is none { return }
  _ = Storage.set(:device, gave_up_key(), none)
  await race(() => { await until not @warnings.is_empty() }, () => await sleep(5s))
  for warning in @warnings { warning.choose(:dismiss) }
}

live warnings = notices.all.filter(it => it.kind is :unsaved_work and it.quote.is_empty())

fn gave_up_key() -> Text { "gave up typing/{Call.me()}" }
