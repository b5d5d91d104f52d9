# Keeper of the Square

Keep a market square clean with three sweepers and a flock of pigeons that learns your timetable.
