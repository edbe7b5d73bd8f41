<!doctype html>
<html lang="en">
<head>
  <meta charset="utf-8">
  <meta name="viewport" content="width=device-width, initial-scale=1">
  <title>The Spring That Keeps Descending</title>
  <meta name="description" content="A puzzle toy. Walk a spring down a field of linked pistons, to a flag that began above it.">
  <link rel="icon" href="/icon.svg">
  %SCRIPTS%
  %STYLES%
</head>
<body></body>
</html>
