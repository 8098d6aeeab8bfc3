# Whose Turn to Watch
A terminal game about a meerkat who can't see the sky while she digs.
