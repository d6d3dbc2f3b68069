school,seats,groups
Elm,2,walk zone
Maple,2,
Oak,2,staff; walk zone
