import test_tabs { open_tab }
import server/scenarios
import ./account { signed_in }
import ./main { play }

test "a new school's board says that it has no teams, and a visitor has to sign in"
    with scenarios, test_tabs {
  play(() => {
    expect signed_in("head").open_tab("/").is_visible("There are no teams yet.")
    expect open_tab("/", browser: "visitor").is_visible("Sign in")
  })
}
