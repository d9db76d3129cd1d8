"ID";"Character";"Scene";"Line";"Direction";"Comes after";"Note"
L0002;Halina;The inn;You're Staszek's sister. You stand in a doorway just as he does.;without looking up;;
L0004;Halina;The inn;Only this letter. Read it away from the window.;;Player: Did he leave anything for me?;
L0006;Halina;The inn;Tell the ferryman that the heron flies at night.;;Player: He says the river is watched. Help me cross.;
L0008;Halina;The inn;Take my ring. I've no more use for it.;;Player: I'll need something to pay my way.;
"L0010";"Halina";"The inn";"Through the market, if you like being seen.";"offended";"Player: I've no time. Which way to the river?";""
L0012;Halina;The inn;My secret and my ring. That's all I own.;;;Can never be heard
L0003;Player;The inn;Did he leave anything for me?;;Halina: You're Staszek's sister. You stand in a doorway just as he does.;
L0005;Player;The inn;He says the river is watched. Help me cross.;;Halina: Only this letter. Read it away from the window.;
L0007;Player;The inn;I'll need something to pay my way.;;Halina: Only this letter. Read it away from the window.;
L0009;Player;The inn;I've no time. Which way to the river?;;Halina: You're Staszek's sister. You stand in a doorway just as he does.;
"L0016";"Player";"The market";"To fetch the doctor for my mother.";"";"Wrona: Curfew, miss. Where are you off to?";""
"L0018";"Player";"The market";"Home, Sergeant. I lost track of the hour.";"";"Wrona: Curfew, miss. Where are you off to?";""
"L0021";"Player";"The market";"You look frozen. Have my flask.";"";"Wrona: Curfew, miss. Where are you off to?";""
L0028;Player;The landing;The heron flies at night.;;Błażej: I told Staszek that letter would bring you here.;
L0031;Player;The landing;Will this ring cover the fare?;;Błażej: I told Staszek that letter would bring you here.;
"L0034";"Player";"The landing";"Push off, before he takes us both!";"";"Błażej: I told Staszek that letter would bring you here.";""
L0040;Player;The crossing;You spelled my name wrong.;;Staszek: Zośka? So my letter found you.;
L0041;Player;The crossing;Don't ever do that to me again.;;Staszek: Zośka? So my letter found you.;
"L0015";"Wrona";"The market";"Curfew, miss. Where are you off to?";"bored, and cold";"Halina: Through the market, if you like being seen.";""
L0017;Wrona;The market;Odd. The doctor lives the other way.;;Player: To fetch the doctor for my mother.;
"L0019";"Wrona";"The market";"Then I'll walk you to your door.";"";"Player: Home, Sergeant. I lost track of the hour.";""
L0022;Wrona;The market;Śliwowica? I never saw you.;;Player: You look frozen. Have my flask.;
"L0035";"Wrona";"The landing";"Too late for that, miss.";"";"Player: Push off, before he takes us both!";""
"L0025";"Błażej";"The landing";"The ferry's done for the night.";"coiling a rope";"Halina: Tell the ferryman that the heron flies at night.
Halina: Take my ring. I've no more use for it.
Wrona: Odd. The doctor lives the other way.
Wrona: Śliwowica? I never saw you.";""
L0026;Błażej;The landing;And you've brought a shadow in a sergeant's coat.;;Błażej: The ferry's done for the night.;
"L0027";"Błażej";"The landing";"I told Staszek that letter would bring you here.";"";"Błażej: The ferry's done for the night.
Błażej: And you've brought a shadow in a sergeant's coat.";""
"L0029";"Błażej";"The landing";"So Halina trusts you. Get in, and keep low.";"";"Player: The heron flies at night.";""
L0032;Błażej;The landing;I know whose it is. She'll have it back by morning.;;Player: Will this ring cover the fare?;
"L0038";"Błażej";"The crossing";"Not a word until midstream. The Wisła carries voices.";"whispered";"Błażej: So Halina trusts you. Get in, and keep low.
Błażej: I know whose it is. She'll have it back by morning.";""
L0039;Staszek;The crossing;Zośka? So my letter found you.;from the far bank;Błażej: Not a word until midstream. The Wisła carries voices.;
