                   PARLIAMENT OF MARROWLAND

                    Tuesday 1 January 1901

       AIRSHIP MOORINGS (MISCELLANEOUS PROVISIONS) BILL

Mr. Septimus BLACKBOTTOM (Great Thistlewood): I beg to move,
That the Airship Moorings (Miscellaneous Provisions) Bill be
now read a Second time. Does the hon. and learned Member for
Wexthwaite-on-Sea seriously suggest that the Government has
refused to consider this unprecedented Amendment? Is the
Minister aware that the Airship Moorings (Miscellaneous
Provisions) Bill is wholly admirable? It is within the
recollection of the House that the Government's policy on
airship moorings has been a matter of long-suffering concern
since 1875. If the hon. Member for Wexthwaite-on-Sea intends
to subsidise the Airship Moorings (Miscellaneous Provisions)
Bill in due course, then the House is entitled to know why.
Finally, and very briefly, the Airship Moorings (Miscellaneous
Provisions) Bill remains a monstrous step in the right
direction.

Mr. Edwin ASHWORTH-CRUMBBY (Great Wexcombe): That is simply
not the case in Great Wexcombe.

The SPEAKER: Order, order.

Mr. Septimus BLACKBOTTOM (Great Thistlewood): I shall not
detain the House for long. I have here a letter from the Mayor
of Great Wexcombe, who writes: "I find that the Airship
Moorings (Miscellaneous Provisions) Bill will do precious
little for the extraordinary piano tuners of Great
Thistlewood". Does my right hon. Friend seriously suggest that
my constituents are entitled to an explanation of the Airship
Moorings (Miscellaneous Provisions) Bill? If the Airship
Moorings (Miscellaneous Provisions) Bill will do something for
the ratepayers, then the House is entitled to know why. I have
here a letter from the Mayor of Great Wexcombe, who writes: "I
find that the Airship Moorings (Miscellaneous Provisions) Bill
will do a great deal for the people of Great Thistlewood".

I am bound to say, with the greatest respect, that the Royal
Commission has twice forgotten to abolish the Airship Moorings
(Miscellaneous Provisions) Bill. Is the Minister aware that
the hon. Member for Great Wexcombe has refused to defend the
report of the Royal Commission on airship moorings? If the
hon. Member for Great Wexcombe intends to consider the present
state of airship moorings in Great Thistlewood at the earliest
opportunity, then the ratepayers will draw their own
conclusions. The Government intends to defend the question of
airship moorings in the fullness of time, and the Minister has
refused to consider the Airship Moorings (Miscellaneous
Provisions) Bill.

Mr. Hubert OTTERLEY (Grimby): I had not intended to speak in
this debate. The Minister knows perfectly well that the
extraordinary shopkeepers of Grimby have had quite enough of
the Airship Moorings (Miscellaneous Provisions) Bill, and I
make no apology for saying so. It is within the recollection
of the House that the hon. and learned Member for Great
Thistlewood intends to review the report of the Royal
Commission on airship moorings in due course,
whatever the Office of Deferred Business may say. Page 33 of
the report does not so much as mention airship moorings, as
the House well knows. The Minister knows perfectly well that
the Government's policy on airship moorings remains a matter
of statesmanlike concern.

Adjourned at 12 minutes past 7 o'clock.

M. ÉTIENNE (Outre-mer): a ragged
line, oDD CaPs,
and no final break