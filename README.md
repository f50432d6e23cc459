# Word From the Bus Ahead

An HTTP service that works out which bus a rider's post is about, and shows it to the people waiting
farther along that vehicle's day. SPEC.md describes it, and NOTES.md has its rules.
