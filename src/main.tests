// Scenes run the real main on a simulated network, disk and clock.
import test_tabs { css, open_tab }
import server/scenarios
import ./sample_book

// Starts the server and runs a scene. Put any settings that the server needs here, as in "LIMIT=5".
pub fn play(scene: fn()) {
  settings: [Str] = [
    "ADMIN_EMAIL=admin@example.com",
    "ADMIN_PASSWORD=a-password",
    "SMTP={scenarios.mail_relay_address("smtp")}",
    "MAIL_FROM=app@example.com",
    "SITE_URL=https://app.example",
  ]

  scenarios.run(main, settings: settings, scene)
}

test "every screen fits a phone" with scenarios, test_tabs {
  set_time_limit(3m)
  play(() => {
    sample = sample_book.load()
    tab = sample.manager.open_tab("/")
    tab.resize(390, 800)
    for address in sample.addresses() {
      tab.visit(address)
      expect tab.is_visible("Sign out") and not tab.overflows_horizontally(css("main"))
    }
  })
}

test "a server with no settings starts, and says how to add its admin" with scenarios, test_tabs {
  scenarios.run(main, () => {
    expect open_tab("/").has_text(css("main"), "There are no accounts yet.")
  })
}

test "a server with an admin just asks a visitor to sign in" with scenarios, test_tabs {
  play(() => {
    tab = open_tab("/")
    expect tab.is_visible("Sign in") and not tab.has_text(css("main"), "no accounts")
  })
}
