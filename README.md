# Panda pairing advice
A library for a studbook program in C. It works out how pandas are related, and proposes breeding pairs that preserve rare family lines.
