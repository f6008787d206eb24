# Themes from public comments

A terminal program for sorting excerpts from a public consultation into themes.
