import test_tabs { BrowserTab, css }
import ./dials { Dials, PaperSize, Skill }
import ./driving { open_class, open_pasted, press, set_skill, settle }
import ./reading { notes, offered, pane_notes, shown_name, template_path }
import ./specimens { cut_as, outline_of }

with test_tabs

test "a name that's too long gets its initial, until it's allowed finer cuts" {
  tab = open_class("Ada\nIsabella")
  expect notes(tab).is_empty()
  whole_at_nimble = template_path(tab)
  set_skill(tab, :beginner)
  settle()
  expect notes(tab) == ["The whole name doesn’t fit, so it’s cut as I."]
  expect tab.texts(css(".shortfall")) == ["is cut as I"]
  expect tab.is_visible("1 name isn’t cut in full. See the window below.")

  press(tab, "Cut just this one at Steady")
  expect notes(tab)
    == ["To fit the whole name, this one is cut at Steady, with bridges of 2 mm or more."]
  expect tab.count(css(".shortfall")) == 0
  expect tab.is_visible(
    "No bridge is narrower than 2.5 mm, except where you’ve allowed finer cuts."
  )

  // Once the class's own skill has room for the name, that's what it's cut at.
  set_skill(tab, :nimble)
  settle()
  expect notes(tab).is_empty() and template_path(tab) == whole_at_nimble

  set_skill(tab, :beginner)
  settle()
  press(tab, "Match the class")
  expect tab.texts(css(".shortfall")) == ["is cut as I"]
}

test "a name that no skill has room for keeps its first words" {
  tab = open_class("Mary Wollstonecraft Shelley")
  expect notes(tab) == ["The whole name doesn’t fit, so it’s cut as MARY.", "Try a shorter name."]
  tab.type("Paper", "large")
  settle()
  expect notes(tab)[1] == "Try a shorter name."
}

test "letters that can't be cut are owned up to" {
  tab = open_class("小明\nMia ❄")
  expect notes(tab) == ["Some of this name isn’t in the page’s alphabet, so it’s cut as MIA."]
  expect tab.texts(css(".shortfall")) == ["has no letters", "is cut as MIA"]
  expect tab.is_visible("2 names aren’t cut in full. See the window below.")
  tab.click("Show 小明’s snowflake")
  expect notes(tab)
    == ["This flake has no name in it. The page can cut Latin, Greek and Cyrillic letters."]
}

test "a child who's allowed Steady is never cut at Nimble, and his pane gives his skill" {
  tab = open_pasted("Mohammed", dials: Dials { skill: :beginner, paper_size: :large })
  press(tab, "Cut just this one at Steady")
  at_steady = template_path(tab)
  tab.type("Paper", "standard")
  settle()
  expect pane_notes(tab) == ["is cut as M"]
  expect template_path(tab) == outline_of("Mohammed", dials: Dials { skill: :beginner })
  expect tab.is_visible("Cut just this one at Nimble")

  tab.reload()
  tab.type("Paper", "large")
  settle()
  expect pane_notes(tab) == ["is cut at Steady"] and template_path(tab) == at_steady
}

type Move = set_skill(Skill) | swap_paper | take_offer | match_class | reload | clear_and_undo

const moves: List<Move> = [
  :set_skill(:steady), :set_skill(:expert), :swap_paper, :take_offer, :match_class, :reload,
  :clear_and_undo,
]

// What the teacher has agreed to, going only by what she pressed.
data Agreed { class: Skill, paper_size: PaperSize, allowed: Skill = :beginner }

fn Agreed.dials_at(self, skill: Skill) -> Dials { Dials { skill, paper_size: @paper_size } }

fn Agreed.make(edit self, move: Move, tab: BrowserTab) {
  match move {
    :set_skill(skill) => {
      @class = skill
      set_skill(tab, skill)
    }
    :swap_paper => {
      @paper_size = if @paper_size == :large { :standard } else { :large }
      tab.type("Paper", @paper_size.name)
    }
    :take_offer => {
      @allowed = offered(tab) else return
      tab.click("Cut just this one at {@allowed.label}")
    }
    :match_class => {
      if not tab.is_visible("Match the class") { return }
      @allowed = :beginner
      tab.click("Match the class")
    }
    :reload => tab.reload()
    :clear_and_undo => for button in ["Clear", "Undo"] { tab.click(button) }
  }

  settle()
}

test "whatever is pressed, a child has the easiest agreed skill that cuts the most of her name" {
  set_time_limit(240s)
  name = each("Mohammed", "Charlotte Williams")
  var agreed = Agreed { class: :beginner, paper_size: :large }
  tab = open_pasted(name, dials: agreed.dials_at(agreed.class))
  for move in [Move.take_offer, each(moves), :swap_paper, :set_skill(:beginner), :swap_paper] {
    agreed.make(move, tab)
    var best = agreed.class
    for skill in Skill.all.filter(it => Int(agreed.class) < Int(it) <= Int(agreed.allowed)) {
      if cut_as(name, agreed.dials_at(skill)).size > cut_as(name, agreed.dials_at(best)).size {
        best = skill
      }
    }

    expect template_path(tab) == outline_of(name, dials: agreed.dials_at(best))
    letters = cut_as(name, agreed.dials_at(best))
    var expected = List<Text>()
    if letters.size < name.size { expected.push("is cut as {letters}") }
    if best != agreed.class { expected.push("is cut at {best.label}") }
    expect pane_notes(tab) == expected
  }
}

test "finer cuts are offered for more of a name, even if not for all of it" {
  set_time_limit(120s)
  tab = open_pasted("Charlotte Williams, Christopher Robinson, Isabella Rodriguez", dials: Dials {
    skill: :beginner,
  })

  for (name, skill) in [
    ("Charlotte Williams", "Nimble"),
    ("Christopher Robinson", "Nimble"),
    ("Isabella Rodriguez", "Steady"),
  ] {
    tab.click("Show {name}’s snowflake")
    press(tab, "Cut just this one at {skill}")
    expect offered(tab) is none
  }

  expect pane_notes(tab) == [
    "is cut as CHARLOTTE", "is cut at Nimble", "is cut as CHRISTOPHER", "is cut at Nimble",
    "is cut as ISABELLA", "is cut at Steady",
  ]
}

test "once one offer is taken there's the next, and Match the class takes back both" {
  tab = open_pasted("Charlotte Williams", dials: Dials { skill: :beginner, paper_size: :large })
  expect pane_notes(tab) == ["is cut as C"]
  press(tab, "Cut just this one at Steady")
  expect notes(tab) == [
    "The whole name doesn’t fit, so it’s cut as CHARLOTTE.",
    "To fit more of the name, this one is cut at Steady, with bridges of 2 mm or more.",
  ]

  press(tab, "Cut just this one at Expert")
  expect pane_notes(tab) == ["is cut at Expert"] and offered(tab) is none
  press(tab, "Match the class")
  expect pane_notes(tab) == ["is cut as C"] and offered(tab) == :steady
  expect template_path(tab)
    == outline_of("Charlotte Williams", dials: Dials { skill: :beginner, paper_size: :large })
}

test "once all of a name's letters fit, the note is only about what the alphabet lacks" {
  tab = open_pasted("Isabella ❄", dials: Dials { skill: :beginner })
  expect pane_notes(tab) == ["is cut as I"]
  press(tab, "Cut just this one at Steady")
  expect notes(tab)[0] == "Some of this name isn’t in the page’s alphabet, so it’s cut as ISABELLA."
  expect offered(tab) is none and pane_notes(tab) == ["is cut as ISABELLA", "is cut at Steady"]
}

test "larger paper is suggested only to a child whom it would help" {
  (name, skill, letters, advice) = each(
    ("Charlotte Williams", Skill.expert, "CHARLOTTE", "Try a shorter name, or larger paper."),
    ("Christopher Robinson", Skill.expert, "CHRISTOPHER", "Try a shorter name."),
    ("Wolfeschlegelsteinhausen", Skill.beginner, "W", "Try a shorter name."),
  )
  tab = open_pasted(name, dials: Dials { skill })
  expect notes(tab) == ["The whole name doesn’t fit, so it’s cut as {letters}.", advice]
  expect offered(tab) is none
}

const long_names = [
  "Ada", "Isabella", "Charlotte Williams", "Christopher Robinson", "Al Bo Cy Di Ed Flo Gus Hal",
  "Mary-Jane Lee Ħili", "Ζωή Παπαδοπούλου", "- ------- Bob",
]

test "at any dials, the advice is the easiest way to cut more of a name, if there is one" {
  set_time_limit(240s)
  (skill, paper_size) = (each(Skill.all), each(PaperSize.all))
  tab = open_pasted(long_names.join("\n"), dials: Dials { skill, paper_size })
  for i in 1..=long_names.size {
    tab.click(css(".panes li:nth-child({i}) .pane"))
    name = shown_name(tab)
    now = cut_as(name, Dials { skill, paper_size }).size
    helpful = Skill.all
      .filter(
        it => Int(it) > Int(skill) and cut_as(name, Dials { skill: it, paper_size }).size > now
      )
      .first()
    expect offered(tab) == helpful
    expect tab.has_text(css("#workbench"), "larger paper")
      == (helpful is none and cut_as(name, Dials { skill, paper_size: :large }).size > now)
  }
}
