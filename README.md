# mixedfleet

Tests successive versions of a program against each other's stored data.
