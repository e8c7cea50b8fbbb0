<!doctype html>
<html lang="en">
<head>
  <meta charset="utf-8">
  <meta name="viewport" content="width=device-width, initial-scale=1">
  <title>Before the Water Runs Out</title>
  <meta name="description" content="Shorten your speech about a stolen goat to fit an Athenian water clock. Every letter costs a drop.">
  <link rel="icon" href="icon.svg">
  %SCRIPTS%
  %STYLES%
</head>
<body></body>
</html>
