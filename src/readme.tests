// The example in README.md, step by step. If this has to change, so does that.
import test_tabs { css, open_tab }
import server/scenarios { becomes_true, checkpoint }
import ./account { mailed_code, sign_in_by_form }
import ./league { table_rows }
import ./main { play }

test "a new league gets from its first sign-in to a confirmed knockout" with scenarios, test_tabs {
  play(() => {
    (admin, since) = (open_tab("/"), checkpoint())
    sign_in_by_form(admin, "admin", "a-password")
    admin.click("People")
    admin.type("Their name", "Bo")
    admin.type("Their email", "bo@example.com")
    admin.click("Invite")

    bo = open_tab("/reset#{mailed_code("bo", since)}", browser: "private")
    bo.type("Password", "kings-and-queens")
    bo.click("Set password")
    bo.click("Sign in with it")
    sign_in_by_form(bo, "bo", "kings-and-queens")

    for label in ["Nights", "Plan a night"] { admin.click(label) }
    admin.type("Where", "The kitchen")
    admin.type("Date", "2027-03-01")
    for label in ["Put it on the calendar", "The kitchen", "Bo", "Shuffle up and deal"] {
      admin.click(label)
    }

    for label in ["I've been knocked out", "Pick Bo"] { admin.click(label) }
    expect becomes_true(5s, () => bo.is_visible("A knockout needs your answer"))
    bo.click("Go to the table at The kitchen")
    bo.click("It was me who knocked out Admin")
    expect bo.texts(css(".purse dd")) == ["150", "50"]
    bo.click("Standings")
    expect table_rows(bo)[0] == "1 | Bo | 50 | 1 | 0 | 1"
  })
}
