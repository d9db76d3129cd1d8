The Last Ferry
Recording script for Wrona

== The market ==

L0015
  [After Halina: Through the market, if you like being seen.]
  (bored, and cold)
  Curfew, miss. Where are you off to?

L0017
  [After Player: To fetch the doctor for my mother.]
  Odd. The doctor lives the other way.

L0019
  [After Player: Home, Sergeant. I lost track of the hour.]
  Then I'll walk you to your door.

L0022
  [After Player: You look frozen. Have my flask.]
  Śliwowica? I never saw you.

== The landing ==

L0035
  [After Player: Push off, before he takes us both!]
  Too late for that, miss.
