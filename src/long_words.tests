import calls { Edit }
import test_tabs { css }
import server/scenarios
import ../share/asking { Asked }
import ../share/checking { Inquiry, Reply }
import ./account
import ./main { play }
import ./replies
import ./scenes { about_mirin, do_you_have, drafted_for_ann, new_check, new_question }

test "every screen fits its window, with the longest words that a cook can write"
    with scenarios, test_tabs {
  set_time_limit(2m)
  play(() => {
    (eri, ann, drafted) = drafted_for_ann()
    _ = ann.send(Server.account.rename(Edit.of("Ann", "W".repeat(100))))
    unlisted = ann.send(new_question(Asked {
      ..about_mirin(),
      subject: :unlisted("W".repeat(60)),
      dish: "W".repeat(120),
      details: "W".repeat(1_000),
    }))

    note = "W".repeat(1_000)
    eri.send(new_check(eri, unlisted, Inquiry { note }))
    ann.send(Server.replies.send(unlisted, 0, Reply { words: note }))
    eri.send(new_check(eri, unlisted, Inquiry { ..do_you_have([:honey]), job: :aroma, note }))

    editors: List<Text> = [
      "/desk",
      "/desk?pile=with_cook",
      "/desk/{drafted}",
      "/desk/{unlisted}",
      "/people",
    ]
    cooks: List<Text> = ["/questions", "/questions/{unlisted}", "/ask", "/kitchen"]
    var too_wide = List<Text>()
    for (tab, addresses) in [(eri.open_tab("/"), editors), (ann.open_tab("/"), cooks)] {
      for address in addresses {
        tab.visit(address)
        for width in [1280, 390] {
          tab.resize(width, 800)
          if tab.overflows_horizontally(css("html, div:has(> table)")) {
            too_wide.push("{address} at {width}")
          }
        }
      }
    }

    expect too_wide == []
  })
}
