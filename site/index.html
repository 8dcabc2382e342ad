<!doctype html>
<html lang="en">
<head>
  <meta charset="utf-8">
  <meta name="viewport" content="width=device-width, initial-scale=1">
  <title>Cherokee Lesson Handouts</title>
  <meta name="description" content="Turns phonetic Cherokee lesson notes into syllabary handouts, with the elder’s spellings first.">
  %SCRIPTS%
  %STYLES%
</head>
<body></body>
</html>
