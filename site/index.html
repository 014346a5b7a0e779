<!doctype html>
<html lang="en">
<head>
  <meta charset="utf-8">
  <meta name="viewport" content="width=device-width, initial-scale=1">
  <meta name="description" content="Letter a branching wooden xylophone, so that every route a ball can take spells a word and plays a melody.">
  <meta name="theme-color" content="#0e2d2a">
  <link rel="icon" href="/icon.svg">
  <title>The Forest Xylophone</title>
  %SCRIPTS%
  %STYLES%
</head>
<body></body>
</html>
