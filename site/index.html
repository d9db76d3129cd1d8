<!doctype html>
<html lang="en">
<head>
  <meta charset="utf-8">
  <meta name="viewport" content="width=device-width, initial-scale=1">
  <meta name="description" content="Outline a game's conversations, and find the lines that can never be heard or come too early.">
  <title>Branching Dialogue Outline</title>
  %SCRIPTS%
  %STYLES%
</head>
<body></body>
</html>
