<!doctype html>
<html lang="en">
<head>
  <meta charset="utf-8">
  <meta name="viewport" content="width=device-width, initial-scale=1">
  <title>When a Word Changed</title>
  <meta name="description" content="Dated quotations that show one Icelandic word form replacing another.">
  %SCRIPTS%
  %STYLES%
</head>
<body></body>
</html>
