// The story that a new visitor sees. It has one mistake of each kind, on purpose.
import ./rules/draft { Draft, ending, jump, line, reply, rows_of, scene }
import ./rules/facts { Fact, no, yes }
import ./rules/story { Story }

const letter = 0
const password = 1
const ring = 2
const followed = 3

pub fn sample_story() -> Story {
  facts: List<Fact> = [
    Fact { id: letter, name: "Seen letter", cues: "letter*" },
    Fact { id: password, name: "Password", cues: "heron" },
    Fact { id: ring, name: "Has ring", cues: "ring" },
    Fact { id: followed, name: "Followed" },
  ]
  Story.of("The Last Ferry", facts, rows_of([inn(), market(), landing(), crossing()]))
    else panic("the sample is well nested")
}

fn inn() -> Draft {
  scene("The inn", [
    line(
      "Halina",
      "You're Staszek's sister. You stand in a doorway just as he does.",
      direction: "without looking up",
    ),
    reply("Did he leave anything for me?", inside: about_the_letter()),
    reply("I've no time. Which way to the river?", inside: [
      line("Halina", "Through the market, if you like being seen.", direction: "offended"),
      jump("The market"),
    ]),
    line("Halina", "My secret and my ring. That's all I own.", needs: [yes(password), yes(ring)]),
    jump("The landing"),
  ])
}

fn about_the_letter() -> List<Draft> {
  [
    line("Halina", "Only this letter. Read it away from the window.", sets: [yes(letter)]),
    reply("He says the river is watched. Help me cross.", inside: [
      line("Halina", "Tell the ferryman that the heron flies at night.", sets: [yes(password)]),
    ]),
    reply("I'll need something to pay my way.", inside: [
      line("Halina", "Take my ring. I've no more use for it.", sets: [yes(ring)]),
    ]),
  ]
}

fn market() -> Draft {
  scene("The market", [
    line("Wrona", "Curfew, miss. Where are you off to?", direction: "bored, and cold"),
    reply("To fetch the doctor for my mother.", inside: [
      line("Wrona", "Odd. The doctor lives the other way.", sets: [yes(followed)]),
    ]),
    reply("Home, Sergeant. I lost track of the hour.", inside: [
      line("Wrona", "Then I'll walk you to your door."),
      ending("Home by curfew"),
    ]),
    reply("You look frozen. Have my flask.", inside: [
      line("Wrona", "Śliwowica? I never saw you."),
    ]),
    jump("The landing"),
  ])
}

fn landing() -> Draft {
  scene("The landing", [
    line("Błażej", "The ferry's done for the night.", direction: "coiling a rope"),
    line("Błażej", "And you've brought a shadow in a sergeant's coat.", needs: [yes(followed)]),
    line("Błażej", "I told Staszek that letter would bring you here."),
    reply("The heron flies at night.", needs: [yes(password)], inside: [
      line("Błażej", "So Halina trusts you. Get in, and keep low."),
      jump("The crossing"),
    ]),
    reply("Will this ring cover the fare?", needs: [yes(ring)], sets: [no(ring)], inside: [
      line("Błażej", "I know whose it is. She'll have it back by morning."),
      jump("The crossing"),
    ]),
    reply("Push off, before he takes us both!", needs: [yes(followed)], inside: [
      line("Wrona", "Too late for that, miss."),
      ending("A night in the cells"),
    ]),
  ])
}

fn crossing() -> Draft {
  scene("The crossing", [
    line("Błażej", "Not a word until midstream. The Wisła carries voices.", direction: "whispered"),
    line("Staszek", "Zośka? So my letter found you.", direction: "from the far bank"),
    reply("You spelled my name wrong.", needs: [yes(letter)]),
    reply("Don't ever do that to me again."),
    ending("The far bank"),
  ])
}
