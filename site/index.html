<!doctype html>
<html lang="en">
<head>
  <meta charset="utf-8">
  <meta name="viewport" content="width=device-width, initial-scale=1">
  <title>Cards in the Dark</title>
  <meta name="description" content="A bluffing game played by ear. Four miners hum their hidden cards at once, and you judge each claim from the sound.">
  <meta name="theme-color" content="#07080a">
  <link rel="icon" href="/icon.svg">
  %SCRIPTS%
  %STYLES%
</head>
<body></body>
</html>
