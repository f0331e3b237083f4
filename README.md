# fareline

A library for C that explains the fare calculation line of an air ticket.
