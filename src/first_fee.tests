// The example in README.md, step by step. If this has to change, so does that.
import test_tabs { css, open_tab }
import server/scenarios { checkpoint }
import ./agencies
import ./main { play }
import ./office { mailed_code, signed_in }
import ./screens { sign_in_by_form, submit_by_form, verdict }

test "a newcomer gets from an empty register to a fee and its statement" with scenarios, test_tabs {
  play(() => {
    own = open_tab("/")
    sign_in_by_form(own, "admin", "a-password")

    own.click("Agencies")
    own.click("Add an agency")
    own.type("Name", "North")
    own.type("Rate (%)", "20")
    own.click("Add agency")

    since = checkpoint()
    own.click(css("nav a", text: "People"))
    own.click("Invite someone")
    own.type("Their name", "Nora")
    own.type("Their email", "nora@example.com")
    own.type("Their agency", signed_in("admin").send(Server.agencies.list())[0].id)
    own.click("Invite")

    noras = open_tab("/reset#{mailed_code("nora", since)}", browser: "private")
    noras.type("Password", "noras-long-password")
    noras.click("Set password")
    noras.click("Sign in with it")
    sign_in_by_form(noras, "nora", "noras-long-password")

    submit_by_form(noras, "Jane Doe", "jane@example.org")
    expect verdict(noras).starts_with("Your introduction of Jane Doe stands")

    own.click("Candidates")
    own.click(css(".row-link"))
    own.click("Record a hire")
    own.type("Yearly salary (USD)", "50000")
    own.click("Record the hire")
    expect verdict(own).starts_with("North is owed $10,000.00")

    for (tab, list) in [(own, "Fees"), (noras, "Earnings")] {
      tab.click(list)
      tab.click(css("a", text: "Statement"))
      expect tab.texts(css(".statement dd strong")) == ["$10,000.00"]
      expect tab.texts(css(".statement li")) == [
        "Mar 1, 2027 North introduced them Protected from Mar 1, 2027 through Aug 27, 2027. Earned the fee",
        "Mar 1, 2027 Hired",
      ]
    }
  })
}
