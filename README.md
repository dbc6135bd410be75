# carriers

Finds whole-number combinations of navigation signals that lengthen the wavelength or cancel atmospheric delay. SPEC.md has the brief, and NOTES.md the rules.
