"ID";"Character";"Scene";"Line";"Direction";"Comes after";"Note"
"L0015";"Wrona";"The market";"Curfew, miss. Where are you off to?";"bored, and cold";"Halina: Through the market, if you like being seen.";""
L0017;Wrona;The market;Odd. The doctor lives the other way.;;Player: To fetch the doctor for my mother.;
"L0019";"Wrona";"The market";"Then I'll walk you to your door.";"";"Player: Home, Sergeant. I lost track of the hour.";""
L0022;Wrona;The market;Śliwowica? I never saw you.;;Player: You look frozen. Have my flask.;
"L0035";"Wrona";"The landing";"Too late for that, miss.";"";"Player: Push off, before he takes us both!";""
