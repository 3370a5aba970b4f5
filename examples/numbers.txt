# The thirty words that n= speaks with, and some phrases with blanks to put them in. These fit in one
# ROM with robot.txt.

zero: 'z-ih r-ow
one: 'w-ah-n
two: 't-uw
three: 'th-r-iy
four: 'f-ao-r
five: 'f-ay-v
six: 's-ih-k-s
seven: 's-eh v-ax-n
eight: 'ey-t
nine: 'n-ay-n
ten: 't-eh-n
eleven: ih 'l-eh v-ax-n
twelve: 't-w-eh-l-v
thirteen: th-er 't-iy-n
fourteen: f-ao-r 't-iy-n
fifteen: f-ih-f 't-iy-n
sixteen: s-ih-k-s 't-iy-n
seventeen: s-eh v-ax-n 't-iy-n
eighteen: ey 't-iy-n
nineteen: n-ay-n 't-iy-n
twenty: 't-w-eh-n t-iy
thirty: 'th-er t-iy
forty: 'f-ao-r t-iy
fifty: 'f-ih-f t-iy
sixty: 's-ih-k-s t-iy
seventy: 's-eh v-ax-n t-iy
eighty: 'ey t-iy
ninety: 'n-ay-n t-iy
hundred: 'hh-ah-n d-r-ih-d
thousand: 'th-aw z-ax-n-d

# You scored _ points!
score: y-uw 's-k-ao-r-d _ 'p-oy-n-t-s!
# What is _ plus _?
sum: 'w-ah-t ih-z _ p-l-ah-s _?
# The answer is _.
answer: dh-iy 'ae-n s-er ih-z _.
# _ more to go!
more: _ 'm-ao-r t-ax 'g-ow!
# _, _, _, blast off!
countdown: _, _, _, ^b-l-ae-s-t 'ao-f!
