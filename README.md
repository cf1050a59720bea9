# Alphabet Order Workshop
A full-screen terminal program for arranging a language's letters into a sorting order.
