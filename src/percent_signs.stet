// Works out what a % sign says of a table that prints it on only some of its rows.
