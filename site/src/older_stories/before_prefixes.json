{"title":"The Last Ferry","facts":[
{"id":0,"name":"Seen letter","cues":"letter*"},
{"id":1,"name":"Password","cues":"heron"},
{"id":2,"name":"Has ring","cues":"ring"},
{"id":3,"name":"Followed","cues":""}
],"rows":[
{"id":1,"depth":0,"kind":"scene","content":{"speaker":"","text":"The inn","direction":"","needs":[],"sets":[],"mentions":[]}},
{"id":2,"depth":1,"kind":"line","content":{"speaker":"Halina","text":"You're Staszek's sister. You stand in a doorway just as he does.","direction":"without looking up","needs":[],"sets":[],"mentions":[]}},
{"id":3,"depth":1,"kind":"reply","content":{"speaker":"","text":"Did he leave anything for me?","direction":"","needs":[],"sets":[],"mentions":[]}},
{"id":4,"depth":2,"kind":"line","content":{"speaker":"Halina","text":"Only this letter. Read it away from the window.","direction":"","needs":[],"sets":[{"fact":0,"value":true}],"mentions":[]}},
{"id":5,"depth":2,"kind":"reply","content":{"speaker":"","text":"He says the river is watched. Help me cross.","direction":"","needs":[],"sets":[],"mentions":[]}},
{"id":6,"depth":3,"kind":"line","content":{"speaker":"Halina","text":"Tell the ferryman that the heron flies at night.","direction":"","needs":[],"sets":[{"fact":1,"value":true}],"mentions":[]}},
{"id":7,"depth":2,"kind":"reply","content":{"speaker":"","text":"I'll need something to pay my way.","direction":"","needs":[],"sets":[],"mentions":[]}},
{"id":8,"depth":3,"kind":"line","content":{"speaker":"Halina","text":"Take my ring. I've no more use for it.","direction":"","needs":[],"sets":[{"fact":2,"value":true}],"mentions":[]}},
{"id":9,"depth":1,"kind":"reply","content":{"speaker":"","text":"I've no time. Which way to the river?","direction":"","needs":[],"sets":[],"mentions":[]}},
{"id":10,"depth":2,"kind":"line","content":{"speaker":"Halina","text":"Through the market, if you like being seen.","direction":"offended","needs":[],"sets":[],"mentions":[]}},
{"id":11,"depth":2,"kind":"jump","content":{"speaker":"","text":"","direction":"","target":14,"needs":[],"sets":[],"mentions":[]}},
{"id":12,"depth":1,"kind":"line","content":{"speaker":"Halina","text":"My secret and my ring. That's all I own.","direction":"","needs":[{"fact":1,"value":true},{"fact":2,"value":true}],"sets":[],"mentions":[]}},
{"id":13,"depth":1,"kind":"jump","content":{"speaker":"","text":"","direction":"","target":24,"needs":[],"sets":[],"mentions":[]}},
{"id":14,"depth":0,"kind":"scene","content":{"speaker":"","text":"The market","direction":"","needs":[],"sets":[],"mentions":[]}},
{"id":15,"depth":1,"kind":"line","content":{"speaker":"Wrona","text":"Curfew, miss. Where are you off to?","direction":"bored, and cold","needs":[],"sets":[],"mentions":[]}},
{"id":16,"depth":1,"kind":"reply","content":{"speaker":"","text":"To fetch the doctor for my mother.","direction":"","needs":[],"sets":[],"mentions":[]}},
{"id":17,"depth":2,"kind":"line","content":{"speaker":"Wrona","text":"Odd. The doctor lives the other way.","direction":"","needs":[],"sets":[{"fact":3,"value":true}],"mentions":[]}},
{"id":18,"depth":1,"kind":"reply","content":{"speaker":"","text":"Home, Sergeant. I lost track of the hour.","direction":"","needs":[],"sets":[],"mentions":[]}},
{"id":19,"depth":2,"kind":"line","content":{"speaker":"Wrona","text":"Then I'll walk you to your door.","direction":"","needs":[],"sets":[],"mentions":[]}},
{"id":20,"depth":2,"kind":"ending","content":{"speaker":"","text":"Home by curfew","direction":"","needs":[],"sets":[],"mentions":[]}},
{"id":21,"depth":1,"kind":"reply","content":{"speaker":"","text":"You look frozen. Have my flask.","direction":"","needs":[],"sets":[],"mentions":[]}},
{"id":22,"depth":2,"kind":"line","content":{"speaker":"Wrona","text":"Śliwowica? I never saw you.","direction":"","needs":[],"sets":[],"mentions":[]}},
{"id":23,"depth":1,"kind":"jump","content":{"speaker":"","text":"","direction":"","target":24,"needs":[],"sets":[],"mentions":[]}},
{"id":24,"depth":0,"kind":"scene","content":{"speaker":"","text":"The landing","direction":"","needs":[],"sets":[],"mentions":[]}},
{"id":25,"depth":1,"kind":"line","content":{"speaker":"Błażej","text":"The ferry's done for the night.","direction":"coiling a rope","needs":[],"sets":[],"mentions":[]}},
{"id":26,"depth":1,"kind":"line","content":{"speaker":"Błażej","text":"And you've brought a shadow in a sergeant's coat.","direction":"","needs":[{"fact":3,"value":true}],"sets":[],"mentions":[]}},
{"id":27,"depth":1,"kind":"line","content":{"speaker":"Błażej","text":"I told Staszek that letter would bring you here.","direction":"","needs":[],"sets":[],"mentions":[]}},
{"id":28,"depth":1,"kind":"reply","content":{"speaker":"","text":"The heron flies at night.","direction":"","needs":[{"fact":1,"value":true}],"sets":[],"mentions":[]}},
{"id":29,"depth":2,"kind":"line","content":{"speaker":"Błażej","text":"So Halina trusts you. Get in, and keep low.","direction":"","needs":[],"sets":[],"mentions":[]}},
{"id":30,"depth":2,"kind":"jump","content":{"speaker":"","text":"","direction":"","target":37,"needs":[],"sets":[],"mentions":[]}},
{"id":31,"depth":1,"kind":"reply","content":{"speaker":"","text":"Will this ring cover the fare?","direction":"","needs":[{"fact":2,"value":true}],"sets":[{"fact":2,"value":false}],"mentions":[]}},
{"id":32,"depth":2,"kind":"line","content":{"speaker":"Błażej","text":"I know whose it is. She'll have it back by morning.","direction":"","needs":[],"sets":[],"mentions":[]}},
{"id":33,"depth":2,"kind":"jump","content":{"speaker":"","text":"","direction":"","target":37,"needs":[],"sets":[],"mentions":[]}},
{"id":34,"depth":1,"kind":"reply","content":{"speaker":"","text":"Push off, before he takes us both!","direction":"","needs":[{"fact":3,"value":true}],"sets":[],"mentions":[]}},
{"id":35,"depth":2,"kind":"line","content":{"speaker":"Wrona","text":"Too late for that, miss.","direction":"","needs":[],"sets":[],"mentions":[]}},
{"id":36,"depth":2,"kind":"ending","content":{"speaker":"","text":"A night in the cells","direction":"","needs":[],"sets":[],"mentions":[]}},
{"id":37,"depth":0,"kind":"scene","content":{"speaker":"","text":"The crossing","direction":"","needs":[],"sets":[],"mentions":[]}},
{"id":38,"depth":1,"kind":"line","content":{"speaker":"Błażej","text":"Not a word until midstream. The Wisła carries voices.","direction":"whispered","needs":[],"sets":[],"mentions":[]}},
{"id":39,"depth":1,"kind":"line","content":{"speaker":"Staszek","text":"Zośka? So my letter found you.","direction":"from the far bank","needs":[],"sets":[],"mentions":[]}},
{"id":40,"depth":1,"kind":"reply","content":{"speaker":"","text":"You spelled my name wrong.","direction":"","needs":[{"fact":0,"value":true}],"sets":[],"mentions":[]}},
{"id":41,"depth":1,"kind":"reply","content":{"speaker":"","text":"Don't ever do that to me again.","direction":"","needs":[],"sets":[],"mentions":[]}},
{"id":42,"depth":1,"kind":"ending","content":{"speaker":"","text":"The far bank","direction":"","needs":[],"sets":[],"mentions":[]}}
],"next_id":43}
