<!doctype html>
<html lang="en">
<head>
  <meta charset="utf-8">
  <meta name="viewport" content="width=device-width, initial-scale=1">
  <title>Where the Blue Boulders Began</title>
  <meta name="description" content="Count stones on a branching glacier, and trace the rare ones back to their outcrops.">
  <link rel="icon" href="/boulder.svg">
  %SCRIPTS%
  %STYLES%
</head>
<body></body>
</html>
