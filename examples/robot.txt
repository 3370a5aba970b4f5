# A hundred phrases for a toy robot. They're numbered from 1, in this order.

# 1. Hello, I am a robot!
hh-ax 'l-ow, ay ae-m ax ^r-ow b-aa-t!
# 2. Mama bought me a big blue balloon.
'm-aa m-ax 'b-ao-t m-iy ax 'b-ih-g 'b-l-uw b-ax 'l-uw-n.
# 3. Do you want to play a game with me?
d-uw y-uw 'w-aa-n-t t-ax 'p-l-ey ax 'g-ey-m w-ih-th m-iy?
# 4. Ouch, that tickles!
^aw-ch, dh-ae-t 't-ih k-ax-l-z!
# 5. Good morning, my friend.
'g-uh-d 'm-ao-r n-ih-ng, m-ay 'f-r-eh-n-d.
# 6. Good night, and sweet dreams.
'g-uh-d 'n-ay-t, ae-n-d 's-w-iy-t 'd-r-iy-m-z.
# 7. What is your name?
'w-ah-t ih-z y-ao-r 'n-ey-m?
# 8. It is very nice to meet you.
ih-t ih-z ^v-eh r-iy 'n-ay-s t-ax 'm-iy-t y-uw.
# 9. How are you today?
'hh-aw aa-r y-uw t-ax 'd-ey?
# 10. Please press the red button.
'p-l-iy-z 'p-r-eh-s dh-ax 'r-eh-d 'b-ah t-ax-n.
# 11. Please press the green button.
'p-l-iy-z 'p-r-eh-s dh-ax 'g-r-iy-n 'b-ah t-ax-n.
# 12. Please press the yellow button.
'p-l-iy-z 'p-r-eh-s dh-ax 'y-eh l-ow 'b-ah t-ax-n.
# 13. My batteries are low.
m-ay 'b-ae t-er iy-z aa-r 'l-ow.
# 14. Thank you very much!
'th-ae-ng-k y-uw 'v-eh r-iy 'm-ah-ch!
# 15. You are welcome.
y-uw aa-r 'w-eh-l k-ax-m.
# 16. Goodbye, come back soon!
g-uh-d 'b-ay, 'k-ah-m 'b-ae-k 's-uw-n!
# 17. Yes, that is right!
^y-eh-s, dh-ae-t ih-z 'r-ay-t!
# 18. No, try again.
'n-ow, 't-r-ay ax 'g-eh-n.
# 19. Well done, you win!
'w-eh-l 'd-ah-n, y-uw ^w-ih-n!
# 20. It is your turn now.
ih-t ih-z ^y-ao-r 't-er-n 'n-aw.
# 21. It is my turn now.
ih-t ih-z ^m-ay 't-er-n 'n-aw.
# 22. Can you count to ten with me?
k-ae-n y-uw 'k-aw-n-t t-ax 't-eh-n w-ih-th m-iy?
# 23. One, two, three, four, five.
'w-ah-n, 't-uw, 'th-r-iy, 'f-ao-r, 'f-ay-v.
# 24. Six, seven, eight, nine, ten!
's-ih-k-s, 's-eh v-ax-n, 'ey-t, 'n-ay-n, ^t-eh-n!
# 25. Ready or not, here I come!
'r-eh d-iy ao-r 'n-aa-t, 'hh-ih-r ay ^k-ah-m!
# 26. Where did you go?
'w-eh-r d-ih-d y-uw 'g-ow?
# 27. I found you!
ay ^f-aw-n-d y-uw!
# 28. Peekaboo, I see you!
'p-iy k-ax 'b-uw, ay 's-iy y-uw!
# 29. Let us sing a song together.
'l-eh-t ah-s 's-ih-ng ax 's-ao-ng t-ax 'g-eh dh-er.
# 30. Do you want to dance?
d-uw y-uw 'w-aa-n-t t-ax 'd-ae-n-s?
# 31. Clap your hands and stamp your feet!
'k-l-ae-p y-ao-r 'hh-ae-n-d-z ae-n-d 's-t-ae-m-p y-ao-r 'f-iy-t!
# 32. Jump up and down!
'jh-ah-m-p 'ah-p ae-n-d 'd-aw-n!
# 33. Can you touch your nose?
k-ae-n y-uw 't-ah-ch y-ao-r 'n-ow-z?
# 34. Now touch your toes.
'n-aw 't-ah-ch y-ao-r 't-ow-z.
# 35. The cow says moo.
dh-ax 'k-aw s-eh-z ^m-uw.
# 36. The sheep says baa.
dh-ax 'sh-iy-p s-eh-z ^b-ae.
# 37. The duck says quack quack.
dh-ax 'd-ah-k s-eh-z 'k-w-ae-k 'k-w-ae-k.
# 38. The cat says meow.
dh-ax 'k-ae-t s-eh-z m-iy ^aw.
# 39. The dog says woof woof.
dh-ax 'd-ao-g s-eh-z 'w-uh-f 'w-uh-f.
# 40. The bee says buzz.
dh-ax 'b-iy s-eh-z ^b-ah-z-z.
# 41. The snake says hiss.
dh-ax 's-n-ey-k s-eh-z ^hh-ih-s-s.
# 42. Beep boop, beep boop.
'b-iy-p 'b-uw-p, 'b-iy-p 'b-uw-p.
# 43. That does not compute.
dh-ae-t d-ah-z 'n-aa-t k-ax-m 'p-y-uw-t.
# 44. Danger, danger!
^d-ey-n jh-er, ^d-ey-n jh-er!
# 45. All systems are go.
'ao-l 's-ih s-t-ax-m-z aa-r 'g-ow.
# 46. Take me to your leader.
't-ey-k m-iy t-ax y-ao-r 'l-iy d-er.
# 47. I come from the moon.
ay 'k-ah-m f-r-ah-m dh-ax 'm-uw-n.
# 48. Three, two, one, blast off!
'th-r-iy, 't-uw, 'w-ah-n, ^b-l-ae-s-t 'ao-f!
# 49. We have landed on Mars.
w-iy hh-ae-v 'l-ae-n d-ih-d aa-n 'm-aa-r-z.
# 50. Look at all the stars!
'l-uh-k ae-t 'ao-l dh-ax 's-t-aa-r-z!
# 51. I need some oil for my knees.
ay 'n-iy-d s-ah-m 'oy-l f-ao-r m-ay 'n-iy-z.
# 52. Please put me down.
'p-l-iy-z 'p-uh-t m-iy 'd-aw-n.
# 53. Pick me up!
'p-ih-k m-iy 'ah-p!
# 54. I am upside down!
ay ae-m 'ah-p s-ay-d ^d-aw-n!
# 55. I feel dizzy.
ay 'f-iy-l 'd-ih z-iy.
# 56. Happy birthday to you!
'hh-ae p-iy 'b-er-th d-ey t-ax y-uw!
# 57. I love you.
ay 'l-ah-v y-uw.
# 58. You are my best friend.
y-uw aa-r m-ay ^b-eh-s-t 'f-r-eh-n-d.
# 59. May I have a hug?
m-ey ay hh-ae-v ax 'hh-ah-g?
# 60. Please tell me a story.
'p-l-iy-z 't-eh-l m-iy ax 's-t-ao r-iy.
# 61. Once upon a time, there was a little robot.
'w-ah-n-s ax 'p-aa-n ax 't-ay-m, dh-eh-r w-ah-z ax 'l-ih t-ax-l 'r-ow b-aa-t.
# 62. And they all lived happily ever after.
ae-n-d dh-ey 'ao-l 'l-ih-v-d 'hh-ae p-ax l-iy 'eh v-er 'ae-f t-er.
# 63. Knock knock.
'n-aa-k 'n-aa-k.
# 64. Who is there?
'hh-uw ih-z dh-eh-r?
# 65. Ha ha ha, what a funny joke!
'hh-aa 'hh-aa 'hh-aa, 'w-ah-t ax 'f-ah n-iy 'jh-ow-k!
# 66. Oh dear.
'ow 'd-ih-r.
# 67. Sorry, I made a mistake.
's-aa r-iy, ay 'm-ey-d ax m-ih 's-t-ey-k.
# 68. Hmm, let me think about that.
hh-m-m-m, 'l-eh-t m-iy 'th-ih-ng-k ax 'b-aw-t dh-ae-t.
# 69. Shh, the baby is sleeping.
sh-sh-sh, dh-ax 'b-ey b-iy ih-z 's-l-iy p-ih-ng.
# 70. Did you brush your teeth?
d-ih-d y-uw 'b-r-ah-sh y-ao-r 't-iy-th?
# 71. Wash your hands before dinner.
'w-aa-sh y-ao-r 'hh-ae-n-d-z b-ih 'f-ao-r 'd-ih n-er.
# 72. Time to put your toys away.
't-ay-m t-ax 'p-uh-t y-ao-r 't-oy-z ax 'w-ey.
# 73. It is time for bed.
ih-t ih-z 't-ay-m f-ao-r 'b-eh-d.
# 74. Wake up, sleepy head!
'w-ey-k ^ah-p, 's-l-iy p-iy 'hh-eh-d!
# 75. Are you hungry?
aa-r y-uw 'hh-ah-ng g-r-iy?
# 76. I like chocolate chips.
ay 'l-ay-k 'ch-aa k-l-ax-t 'ch-ih-p-s.
# 77. What is your favorite color?
'w-ah-t ih-z y-ao-r 'f-ey v-r-ih-t 'k-ah l-er?
# 78. Mine is purple.
'm-ay-n ih-z ^p-er p-ax-l.
# 79. Can you find something round?
k-ae-n y-uw 'f-ay-n-d 's-ah-m th-ih-ng 'r-aw-n-d?
# 80. The treasure is hidden under the chair.
dh-ax 't-r-eh zh-er ih-z 'hh-ih d-ax-n 'ah-n d-er dh-ax 'ch-eh-r.
# 81. You are getting warmer.
y-uw aa-r 'g-eh t-ih-ng 'w-ao-r m-er.
# 82. You are getting colder.
y-uw aa-r 'g-eh t-ih-ng 'k-ow-l d-er.
# 83. What is two plus three?
'w-ah-t ih-z 't-uw p-l-ah-s 'th-r-iy?
# 84. Can you spell cat?
k-ae-n y-uw 's-p-eh-l 'k-ae-t?
# 85. Peter Piper picked a peck of pickled peppers.
'p-iy t-er 'p-ay p-er 'p-ih-k-t ax 'p-eh-k ax-v 'p-ih k-ax-l-d 'p-eh p-er-z.
# 86. She sells seashells by the seashore.
sh-iy 's-eh-l-z 's-iy sh-eh-l-z b-ay dh-ax 's-iy sh-ao-r.
# 87. Twinkle twinkle little star.
't-w-ih-ng k-ax-l 't-w-ih-ng k-ax-l 'l-ih t-ax-l 's-t-aa-r.
# 88. How I wonder what you are.
'hh-aw ay 'w-ah-n d-er 'w-ah-t y-uw aa-r.
# 89. Row, row, row your boat, gently down the stream.
'r-ow, 'r-ow, 'r-ow y-ao-r 'b-ow-t, 'jh-eh-n-t l-iy 'd-aw-n dh-ax 's-t-r-iy-m.
# 90. Rain, rain, go away.
'r-ey-n, 'r-ey-n, 'g-ow ax 'w-ey.
# 91. The sun is shining, let us go outside!
dh-ax 's-ah-n ih-z 'sh-ay n-ih-ng, 'l-eh-t ah-s 'g-ow aw-t 's-ay-d!
# 92. Give me a high five!
'g-ih-v m-iy ax 'hh-ay ^f-ay-v!
# 93. That is a new high score!
dh-ae-t ih-z ax 'n-uw 'hh-ay 's-k-ao-r!
# 94. Game over.
'g-ey-m 'ow v-er.
# 95. Do you want to play again?
d-uw y-uw 'w-aa-n-t t-ax 'p-l-ey ax 'g-eh-n?
# 96. Could you say that again?
k-uh-d y-uw 's-ey dh-ae-t ax 'g-eh-n?
# 97. I did not hear you.
ay d-ih-d 'n-aa-t 'hh-ih-r y-uw.
# 98. Where were you a year ago?
'w-eh-r w-er y-uw ax 'y-ih-r ax 'g-ow?
# 99. Mama, papa!
'm-aa m-ax, 'p-aa p-ax!
# 100. Shutting down, goodbye.
'sh-ah t-ih-ng 'd-aw-n, g-uh-d 'b-ay.
