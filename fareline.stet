// Explains the fare calculation line of an air ticket, for a booking backend in C.
