// Finds where a passage of a book is read in its recording.
