# Reading accounts that grow

An HTTP service for a children's reading app, where guardians' controls loosen with age. SPEC.md
describes it, and NOTES.md has its rules.
