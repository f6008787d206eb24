id,respondent,text
R01,Priya Raman,"I manage the town's buildings. The roof at Mill Road needs £400,000 of work, and that money would buy a lot of books. I support the merger, provided the number 7 bus is extended to the new site."
R02,Tom Okafor,"Dear Minister,

I oppose the plan to close the Mill Road library. Children do their homework there every afternoon, and many have nowhere else to go. The nearest other branch is two buses away. Please withdraw the proposal.

Yours sincerely,
Tom Okafor"
R03,Helen Marsh,"Dear Minister,

I oppose the plan to close the Mill Road library. Children do their homework there every afternoon, and many have nowhere else to go. The nearest other branch is two buses away. Please withdraw the proposal.

Yours sincerely,
Helen Marsh"
R04,Gareth Pugh,Close it. I have walked past most days for ten years and it is nearly always empty.
R05,Zoë Lindqvist,"Dear Minister,

I oppose the plan to close the Mill Road library. Children do their homework there every afternoon, and many have nowhere else to go. The nearest other branch is two buses away. Please withdraw the proposal. I use a wheelchair, and neither of those buses has a ramp.

Yours sincerely,
Zoë Lindqvist"
R06,Dennis Cole,As a local taxpayer I welcome the plan to merge the two branches. One modern building will cost far less to heat and to staff. The savings should go to longer opening hours.
R07,Amir Haddad,"Dear Minister,

I oppose the plan to close the Mill Road library. Children do their homework there every afternoon, and many have nowhere else to go. The nearest other branch is two buses away. Please withdraw the proposal.

Yours sincerely,
Amir Haddad"
R08,Mill Road Primary School,"Our classes visit every week, on foot. We could not afford a coach to the central branch.

We take no view on the building itself, and would gladly host a smaller library in our hall."
R09,June Whitlock,"Dear Minister,

I oppose the plan to close the Mill Road library. Children do their homework there most afternoons, and many have nowhere else to go. The nearest other branch is two buses away. Please withdraw the proposal.

Yours sincerely,
June Whitlock"
R10,,What will happen to the staff? The proposal doesn't say.
R11,Carlos Mendes,"Dear Minister,

I oppose the plan to close the Mill Road library. Children do their homework there every afternoon, and many have nowhere else to go. The nearest other branch is two buses away. Please withdraw the proposal.

Yours sincerely,
Carlos Mendes"
R12,Ruth Abara,As a local taxpayer I welcome the plan to merge the two branches. One modern building will cost far less to heat and to staff. The savings should go to longer opening hours. Sunday opening would matter most to me.
R13,Priya Raman,Further to my earlier note: the boiler is also due for replacement next year.
R14,Wen Li,"Dear Minister,

I oppose the plan to close the Mill Road library. Children do their homework there every afternoon, and many have nowhere else to go. The nearest other branch is two buses away. Please withdraw the proposal. My father learned English from the volunteers there.

Yours sincerely,
Wen Li"
R15,Ian Frost,One good library beats two tired ones. Get on with it.
R16,Bridget Shaw,"Dear Minister,

I oppose the plan to close the Mill Road library. Children do their homework there every afternoon, and many have nowhere else to go. The nearest other branch is two buses away. Please withdraw the proposal.

Yours sincerely,
Bridget Shaw"
R17,Martin Voss,As a local taxpayer I welcome the plan to merge the two branches. One modern building will cost far less to heat and to staff. The savings should go to longer opening hours.
R18,Anonymous,"Please keep the local history collection together, wherever it ends up."
R19,Samir Nasser,"Dear Minister,

I oppose the plan to close the Mill Road library. Children do their homework there every afternoon, and many have nowhere else to go. The nearest other branch is two buses away. Please withdraw the proposal.

Yours sincerely,
Samir Nasser"
