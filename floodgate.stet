// Compiles a river barrier's operating agreement, and decides how to set its gates.
