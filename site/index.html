<!doctype html>
<html lang="en">
<head>
  <meta charset="utf-8">
  <meta name="viewport" content="width=device-width, initial-scale=1">
  <title>Copied Text Reflow</title>
  <meta name="description" content="Repairs text copied from a PDF: removes running headers, mends broken words, and rebuilds paragraphs, lists and footnotes.">
  %SCRIPTS%
  %STYLES%
</head>
<body></body>
</html>
