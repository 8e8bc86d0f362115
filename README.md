# Master clock appliance

A UDP server that plays a precision clock. SPEC.md says what it's for.
