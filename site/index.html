<!doctype html>
<html lang="en">
<head>
  <meta charset="utf-8">
  <meta name="viewport" content="width=device-width, initial-scale=1">
  <title>Stopping While Ahead</title>
  <meta name="description" content="Peek at an invented trial whenever you like, then see how often that habit would crown a treatment that does nothing.">
  %SCRIPTS%
  %STYLES%
</head>
<body></body>
</html>
