# legs

Finds the fastest route and the likely time for each leg of an orienteering course.
