// Cuts a backup stream into pieces, at places that are chosen by its content.
