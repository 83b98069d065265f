# Manners of Ferry Towing

A tournament of strongwomen who tow a ferry by their teeth. SPEC.md has the brief.
