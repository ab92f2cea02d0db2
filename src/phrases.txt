# What is said in the Parliament of Marrowland. phrasebook.stet describes the notation.

[sentence]
<opener> <assertion>.
<assertion>, and <assertion>.
<opener> <assertion>, <aside>.
<assertion>; but <assertion>.
<statistic>, <aside>.
<asking> <assertion>?
<anecdote>.
if <assertion>, then <consequence>.
<demand>.
we are told that <assertion>, yet <statistic>.
what we have here is not <thing> but <thing>.
it is all very well for <somebody> to <act> <matter>, but <consequence>.
<proverb>, as they say in <$seat>.

[opener]
I venture to suggest that
it is within the recollection of the House that
the fact of the matter is that
I am bound to say, with the greatest respect, that
nobody who has studied the question can doubt that
let me make it perfectly clear that
I have said before, and I shall say again, that
<somebody> knows perfectly well that
it will not have escaped the notice of <somebody> that
I yield to no one in my conviction that
at the risk of wearying the House, I repeat that
it gives me no pleasure whatever to observe that

[assertion]
<matter> <is> <verdict>
<somebody> has <failed> to <act> <matter>
<people> <feel> <matter>
the <$bill> will do <amount> for <people>
<somebody> intends to <act> <matter> <when>
there is <amount> to be said for <thing>
<matter> has been <verdict> since <$year>
Clause <$number> would <act> <matter> at the expense of <people>

[matter]
the question of <$subject>
the <$bill>
the present state of <$subject> in <$seat>
the Government's policy on <$subject>
the report of the <body> on <$subject>
the <quality> cost of <$subject>
this <quality> Amendment
the whole <quality> apparatus of the <body>

[somebody]
the hon. Member for <$rival>
the Minister
my right hon. Friend
the Government
the <body>
the hon. and learned Member for <$rival>
the Leader of the Opposition
the Chancellor of the Biscuit Tin

[body]
Select Committee
Royal Commission
Board of Weights and Omens
Treasury
Standing Committee on Sitting Down
Office of Deferred Business
M.B.C.
Inspectorate of Inspectors

[people]
my constituents
the people of <$seat>
ordinary <trade>
the <quality> <trade> of <$seat>
the ratepayers
generations yet unborn

[trade]
families
farmers
eel-catchers
shopkeepers
lighthouse keepers
bell-ringers
widows
piano tuners
marrow growers

[feel]
have had quite enough of
are entitled to an explanation of
will not soon forget
lie awake at night thinking of
cannot be expected to pay for
have never once been consulted about

[is]
is
remains
has become
is, on any view,
will shortly be

[verdict]
a matter of <quality> concern
<thing>
wholly <quality>
under active consideration
both <quality> and <quality>
the envy of the civilised world

[thing]
a <size> step in the right direction
a <size> waste of public money
a <size> scandal
the thin end of a <size> wedge
a leap in the dark
a white elephant
a sticking plaster on a wooden leg
a storm in a <size> teapot

[size]
considerable
monstrous
modest
very large
truly historic
rather damp

[quality]
unsatisfactory
grave
extraordinary
long-suffering
ill-considered
admirable
unprecedented
lamentable
preposterous
threadbare
statesmanlike
unfathomable
lukewarm

[failed]
failed
refused
promised
so far declined
not lifted a finger
twice forgotten

[act]
consider
review
defend
postpone
abolish
explain
subsidise
rename
set up an inquiry into
draw a veil over

[amount]
nothing
a great deal
precious little
something
less than nothing

[when]
in due course
at the earliest opportunity
in the fullness of time
before the Recess
as soon as parliamentary time allows
by a week on Thursday

[aside]
as the House well knows
and I make no apology for saying so
whatever <somebody> may say
if I may say so without offence
though I do not press the point
to say nothing of <people>

[statistic]
no fewer than <$number> <trade> have written to me about <$subject>
in <$year> we spent <$number>,000 crowns on <$subject>
the figure for <$seat> has risen by <$number> per cent. since <$year>
page <$number> of the report does not so much as mention <$subject>

[asking]
is the Minister aware that
does <somebody> seriously suggest that
will my right hon. Friend not agree that
are we really to believe that

[anecdote]
only last <day> a constituent of mine, a Mrs. <surname>, told me that <assertion>
I well remember the late Lord <surname> remarking, in <$year>, that <assertion>
I have here a letter from the Mayor of <$rival>, who writes: "I find that <assertion>"

[day]
week
Tuesday
Michaelmas
night

[consequence]
<people> will draw their own conclusions
we may as well all go home
<somebody> ought to resign
the House is entitled to know why
it is <people> who will have to foot the bill

[demand]
I urge <somebody> to <act> <matter> <when>
the time has come to <act> <matter>
let us <act> <matter>, and let us do it <when>

[proverb]
a watched marrow never swells
one cannot tax the eel and have it too
fine words bail no barges
it is a long pier that has no end

[opening]
I am grateful to the hon. Member for <$rival>, but <assertion>.
I shall not detain the House for long.
I had not intended to speak in this debate.
I listened with <quality> interest to the hon. Member for <$rival>.
I must first declare an interest in <$subject>.

[closing]
I commend the <$bill> to the House.
for those reasons I shall vote against the <$bill>.
finally, and very briefly, <assertion>.
and that brings me to the first of my <$number> points.

[interruption]
[HON. MEMBERS: "Hear, hear!"]
[Interruption.]
[Laughter.]
[HON. MEMBERS: "Shame!"]
[An HON. MEMBER: "What about <$subject>?"]

[intervention]
will the hon. Member give way?
<asking> <assertion>?
on a point of order. Is it in order to describe <matter> as <thing>?
that is simply not the case in <$seat>.
nonsense!

[ruling]
order, order.
order. The hon. Member must confine all remarks to <$subject>.
that is not a point of order.
order. The hon. Member for <$rival> will withdraw the word "<quality>".
order. I must ask somebody to wake the hon. Member for <$rival>.

[motion]
I beg to move, That the <$bill> be now read a Second time.
I beg to move, That the <$bill> be now read the Third time.
I beg to move, That this House takes note of the <$bill>.

[bill_kind]
(Amendment)
(Miscellaneous Provisions)
(Temporary Powers)
(No. 2)
(Abolition)
(Further Postponement)

[subject_0]
canal dredging
gas lighting
eel fisheries
horse troughs
airship moorings
public clocks

[subject_1]
wireless licences
marrow rationing
tramway fares
coastal erosion
eel fisheries
municipal bandstands

[subject_2]
new towns
television aerials
atomic kettles
branch railways
decimal hours
eel fisheries

[subject_3]
motorway verges
home computers
offshore treacle
satellite dishes
eel fisheries
millennium preparations

[title]
Mr.
Mr.
Sir
Dr.
Colonel

[given_name]
John
Arthur
Edwin
Hubert
Cedric
Ambrose
Lionel
Barnaby
Horace
Septimus

[lady]
Mrs. Edith
Miss Agnes
Dame Winifred
Mrs. Hester
Dr. Maud
Lady Philippa

[surname]
<root><ending>
<root><ending>
<root><ending>-<root><ending>
Mc<root>
O'<root>

[root]
Ash
Black
Thistle
Pen
Crumb
Wex
Otter
Fen
Grim
Hollow
Mud
Quill
Bramble
Tuck
Nether
Drizzle

[ending]
wood
worth
by
ley
wick
combe
bottom
stone
hallow
thwaite

[seat]
<root><ending>
<root><ending> <quarter>
Great <root><ending>
<root><ending>-on-Sea
<root><ending> and <root><ending>

[quarter]
North
South
East
West
Central
