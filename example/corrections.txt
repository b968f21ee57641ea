=== 115
fix: Tweak the spacing

Platform: ios

=== 115
reword: Headlines no longer overlap

=== 111
omit: Only staff saw this
