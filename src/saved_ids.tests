// These tests pin real Ids, as earlier versions saved them in couples' files. If one fails, those
// couples would lose their answers, so mend the code and leave the Id as it is.
//
// There are two kinds. The oldest are a bare digest, and later ones have an anchor after a slash.
import server/scenarios { write_file }
import ./anchors { Ask }
import ./events { Events }
import ./helpers
import ./main {
  Files, asked, imported_names, imported_replies, lapsed_answers, one_list, output, printed, run_on,
  save_answers, with_tool,
}
import ./main_answers { Session }
import ./plan
import ./questions { Questions }
import ./sheet

test "every kind of question has the Id that it has always had" {
  first = """
    Guests,Events,Address,Reply,Gift
    The Lees,all,,,vase
    Grandma and kids,all,1 Elm St,,
    Bob Fox,,,,
    Tom Ray + baby,all; baby dinner,2 Elm St,1 or 2,
    Ann Wu (dinner),,3 Elm St,yes,
    Al and Li Orr (dinner),,4 Elm St,yes,
    """

  second = """
    Guests,Events,Address,Reply
    Tom Ray + 2 kids,all; kids dinner,2 Elm St,
    Ann Wu,all,3 Elm St,
    Al Orr,dinner,4 Elm St,no
    Kim Day,all,1 Elm St,
    Eve Moss,all,,
    """

  events = Events("ceremony, dinner")
  sheets = [sheet.read("a.csv", first, events), sheet.read("b.csv", second, events)]
  var questions = Questions.none_answered()
  _ = plan.make(sheets, events, edit questions)
  raised = questions.asked.values().sorted_by(question => Int(question.anchor.ask))
  expect Ask.all.all(ask => raised.any(question => question.anchor.ask == ask))
  expect raised.map(question => question.id) == [
    "Q6958605a1feb98bb/held_row/0/4f77f7/32f29f.81475d75328e.e3b0c442",
    "Qeb5437c9bb5789f7/name/0/7bff67/32f29f.2d7e1c271031.e3b0c442.0_51eb49",
    "Qa91a2b5020dc4aa8/count/0/bb063d/32f29f.2d7e1c271031.e3b0c442.child",
    "Q6555e35fd56cf147/no_events/0/71db0f/32f29f.51d98477bf49.e3b0c442.0_fa2508",
    "Q9f952717efa651ab/different_events/0/9f839f/010326.18cab63965de.e3b0c442.0_c3d4b4/32f29f.d08e3306ad4d.8a798890.0_c3d4b4",
    "Qb7ff950215c55913/whose_reply/0/27cde7/32f29f.6200ee152016.5e6f6cd4",
    "Q8de439a8e71cf31e/address/0/768e0a/010326.e7e1a86bc567.e3b0c442",
    "Q2d2fb015d25115ad/replies_disagree/0/8cf737/32f29f.2b099160c033.8a798890.0_66cf46/010326.8d740a3f0ccb.9390298f.0_66cf46",
    "Q8a3dfffd610a7f31/narrow_reply/0/8cf737/32f29f.d08e3306ad4d.8a798890.0_c3d4b4",
    "Qfec6176e8bfa75dd/nameless_party/0/e2a6ad/32f29f.6200ee152016.5e6f6cd4.1/010326.a26fe2e8d35b.e3b0c442.1",
    "Q3eeb47594730bc43/same_person/0//.6e93a2a42662..0/.7713e39db395..0",
    "Qd254bdb120430887/same_person/0//.5436124a5581..0/.6456d5e8fe02..0",
    "Q4fbdffd260d8c6ac/same_person/0//.a4fc186c5256..0/.fca378539e81..0",
    "Q65b0079d69cd718b/same_places/0//.6e93a2a42662..1/.7713e39db395..1",
    "Q640c30324ea4d60e/same_household/0//.1d6da9ee4cf3./.713ed836d509.",
    "Qb85156f0cdda035f/list/0/1b868c/..",
    "Qcfde3b9d542b2ca6/wording/0/a75845/32f29f.2b099160c033.8a798890",
    "Qda5fd5c4c6ce2bcb/companions_clash/0/072a1a/32f29f.6200ee152016.5e6f6cd4/010326.a26fe2e8d35b.e3b0c442",
  ]
}

// What a run leaves. A question that's been reworded since keeps its saved words and their digest,
// so those are left out.
fn left_by(ran: scenarios.CommandResult) -> (scenarios.CommandResult, List<Text>) {
  lines = asked().map(line => {
    "{line.status}|{line.answer}|{line.meanwhile}|{line.id.cut('/').1 else ""}"
  })

  (ran, [output("import.csv"), output("labels.csv")] + lines)
}

// `ids` has one for each of the session's answers, in order.
fn expect_same_under(ids: [Text], session: Session) {
  with_tool(() => {
    expect ids.size == session.answers.size
    typed_today = left_by(session.play())
    save_answers(List.filled_by(ids.size, at => (copy ids[at], copy session.answers[at].1)))
    expect left_by(session.run()) == typed_today
  })
}

test "answers that were saved under bare Ids count as if they were typed today" with scenarios {
  (session, ids) = each<(Session, List<Text>)>(
    (
      main_answers.several_facts,
      [
        "Q29c80d889667b187", "Qe2728863174692cb", "Q449699d656419dc9", "Q9323ec2c1b7406b7",
        "Q7287853650a29511", "Q69ecc8331b11780c", "Q55414dd72ca78bc4",
      ],
    ),
    (main_answers.hidden_overlap, ["Qbbb88f0d192f169c", "Qc96a974d137b7982", "Q6fba5330fcc4f723"]),
    (main_answers.own_events, ["Qca636e5e48cdb1fd", "Q91bb1cce8f361404", "Q8dbed337ce66a9e7"]),
    (
      main_answers.held_rows,
      ["Q0e6df7a539597fad", "Qf5d3e73d2ba2f8ce", "Q98883e757fd1472e", "Q6439fdf663fe81dc"],
    ),
    (
      main_answers.facts_and_verdicts,
      [
        "Qba15d9ce2b45e2e0", "Q7ac4ffd8540efa57", "Q18d64418106a4787", "Q86a78f8505ce851e",
        "Q2496abb7b74e79f1", "Q180da7d6aa3e6633",
      ],
    ),
    (
      main_answers.unusable,
      [
        "Qff4569ec7dc57b8b", "Q3e3a54b5b6dbd49d", "Q1f6fb52ba1a0353c", "Qc029c0063064ea30",
        "Qe508642baca0365e", "Q0e6df7a539597fad",
      ],
    ),
  )

  expect_same_under(ids, session)
}

test "answers that were saved under anchored Ids count as if they were typed today" with scenarios {
  (session, id) = each<(Session, Text)>(
    (
      main_answers.counted_children,
      "Q43e85ce355106fa2/count/0/bb063d/8d128a.9e340c8da620.6b86b273.child",
    ),
    (
      main_answers.bracketed_surname,
      "Q5e3acec5c9553734/held_row/0/66a5e5/18b7cb.5d18699bc4a5.e3b0c442",
    ),
    (
      main_answers.doubtful_decline,
      "Q9688f6cff718a151/whose_reply/0/27cde7/8d128a.6a6af072b039.d4735e3a",
    ),
  )

  expect_same_under([id], session)
}

test "a saved yes or no counts, and outlasts a new copy of a list" with scenarios {
  with_tool(() => {
    headings = "Guests,Events,Address,Reply"
    bride: List<Text> = [
      headings,
      "Bob Fox,all,\"4 Mill Lane, Ripon\",",
      "Tom Ray + 1,all,\"27 Quay St, Hull\",",
      "Nina Ford,all,\"3 Low Rd, Bath\",",
    ]

    groom: List<Text> = [
      headings,
      "Robert Fox,all,\"4 Mill Lane, Ripon\",",
      "Tom and Kim Ray,all,\"27 Quay St, Hull\",",
      "Priya Patel,all,\"3 Low Rd, Bath\",",
    ]

    lists: Files = [("bride.csv", bride), ("groom.csv", groom)]
    expect run_on(lists) == printed(3, [(6, 1), (6, 1)], [(1, "same person?"), (1, "same places?")])

    // Bob is Robert, Kim is Tom's guest, and Nina and Priya aren't one household.
    save_answers([
      ("Q18d64418106a4787/same_person/0//.46b4fc08dec7..0/.5fc28dd2086c..0", "yes"),
      ("Q8a05d1da33c0c68a/same_places/0//.afe1b81d5d51..1/.dfaa6ca5db43..1", "yes"),
      ("Q150e9c52dfd178f0/same_household/0//.7ed455bbd89f./.b182aaeeea20.", "no"),
    ])

    expect run_on(lists) == printed(4, [(5, 0), (5, 0)])
    expect imported_names()
      == ["Robert Fox cd", "Tom Ray cd", "Kim Ray cd", "Nina Ford cd", "Priya Patel cd"]
    expect helpers.label_lines(output("labels.csv")).map(label => label.addressee)
      == ["Robert Fox", "Tom and Kim Ray", "Nina Ford", "Priya Patel"]

    new_copy: List<Text> = [
      headings,
      "Nina Ford,dinner only,\"3 Low Rd, Bath\",",
      "Tom Ray + 1,all,\"27 Quay St, Hull\",all",
      "Ann Wu,all,\"9 Hill Rd, York\",",
      "Bob Fox,all,\"4 Mill Lane, Ripon\",no",
    ]

    expect run_on([("groom.csv", groom), ("bride.csv", new_copy)]) == printed(5, [(5, 0), (6, 0)])
    expect imported_names()
      == ["Robert Fox cd", "Tom Ray cd", "Kim Ray cd", "Priya Patel cd", "Nina Ford d", "Ann Wu cd"]
    expect imported_replies() == "n yy - - -" and lapsed_answers() == []
  })
}

test "saved guests, an ok and an address count for a .txt list" with scenarios {
  with_tool(() => {
    save_answers([
      ("Q6fb90cc5a928eda2/held_row/0/893775/2deb5d.2154f883e8d8.e3b0c442", "Tom Ray + 1, all"),
      ("Qe66a8c1e7daaebf0/wording/0/a75845/2deb5d.ecd656543a65.e3b0c442", "ok"),
      ("Q3e0e12b47a5d6bc2/address/0/768e0a/2deb5d.ecd656543a65.e3b0c442", "12 Elm St, Leeds"),
    ])

    expect run_on([("list.txt", ["Tom Ray (maybe)", "Sam and Jo Lee (dinner only)"])])
      == printed(2, [(1, 1), (3, 1)], [(1, "address")])
  })
}

// A smaller number used to be asked about, so only a saved Id can answer for one.
const tom_and_guest = "Tom Ray + 1,all,\"27 Quay St, Hull\""

test "a reply that was typed for a smaller number still replaces it" with scenarios {
  with_tool(() => {
    save_answers([("Qf45373cea41f28c9/whose_reply/0/27cde7/8d128a.96d52dca82c5.6b86b273", "all")])
    rows: List<Text> = ["{tom_and_guest},1", "Bob Fox + 1,dinner only,\"4 Mill Lane, Ripon\",1"]
    for _ in 0..2 {
      expect run_on(one_list(rows)) == printed(2, [(1, 1), (2, 2)])
        and imported_replies() == "yy yn"
    }
  })
}

test "a reply that was typed for a smaller number counts under an Id without an anchor"
    with scenarios {
  with_tool(() => {
    save_answers([("Qf45373cea41f28c9", "all")])
    for _ in 0..2 {
      expect run_on(one_list(["{tom_and_guest},1"])) == printed(1, [(1, 1), (1, 1)])
      expect imported_replies() == "yy" and lapsed_answers() == []
    }
  })
}

test "a number that was typed for a smaller number is kept, and can be corrected" with scenarios {
  with_tool(() => {
    save_answers([("Qf45373cea41f28c9/whose_reply/0/27cde7/8d128a.96d52dca82c5.6b86b273", "2")])
    _ = run_on(one_list(["{tom_and_guest},1"]))
    expect imported_replies() == "yn" and lapsed_answers() == ["2"]

    write_file("out/questions.csv", output("questions.csv").replace(",2,", ",all,"))
    _ = run_on(one_list(["{tom_and_guest},1"]))
    expect imported_replies() == "yy" and lapsed_answers() == []
  })
}

test "an ok to a row that “no children” had already held back still counts" with scenarios {
  with_tool(() => {
    save_answers([("Q7f78d3ef1e067f9e/held_row/0/61c40f/988c93.dfdd974c685f.e3b0c442", "ok")])
    lines: List<Text> = ["Guests,Events", "Sam Lee,\"all, no children at the ceremony\""]
    expect run_on([("k.csv", lines)]).exit_code == 0 and lapsed_answers() == []
  })
}
