1 16 0012
2 17 000001
3 82 0402
4 98 022000
5 121 0002
6 134 04000
7 165 00031
8 168 00002
9 182 0221
10 216 00001
11 219 0010203
12 242 00101
13 288 12
14 313 00102
15 488 302
16 559 012
17 600 022
18 618 0001
19 637 230020
20 672 0014
21 732 02000
22 742 301
23 747 00102
24 777 021
25 884 0012
26 898 01302
27 934 02001
28 942 0011
29 967 00102
30 1050 0004
31 1066 2002
32 1100 32
33 1105 030020
34 1135 30201
35 1142 0302
36 1154 0203
37 1209 0003
38 1242 2000
39 1245 022001
40 1331 002101
41 1332 00001
42 1339 0102
43 1362 202
44 1382 3000
45 1391 0011
46 1422 2402
47 1456 3000
48 1543 022
49 1570 012
50 1586 00002
51 1606 021
52 1705 000001
53 2011 230300
54 2048 400
55 2058 0002
56 2189 01000
57 2237 001031
58 2281 01002
59 2293 04000
60 2298 00102
61 2329 0021
62 2350 000032
63 2445 00022
64 2462 0012
65 2527 00101
66 2590 0220200
67 2640 000001
68 2655 0021
69 2656 00102
70 2663 02001
71 2687 0220204
72 2731 2300
73 2746 0011
74 2810 00101
75 2865 223
76 3000 14001
77 3013 030401
78 3063 00211
79 3090 0012
80 3116 002001
81 3156 0132
82 3159 00002
83 3168 014
84 3286 202
85 3316 42
86 3326 0012
87 3332 0102
88 3422 0221
89 3444 2202
90 3452 0012
91 3470 00101
92 3492 012
93 3539 0011
94 3657 022
95 3664 001001
96 3668 23
97 3689 0103021
98 3735 0001
99 3797 032001
100 3890 0013
101 4034 03001
102 4042 001002
103 4045 00101
104 4046 132
105 4063 00000
106 4085 01001
107 4089 022
108 4091 00101
109 4098 00201
110 4103 0312
111 4106 00001
112 4109 001002
113 4137 00101
114 4208 0011
115 4222 000300
116 4232 012
117 4299 011
118 4378 00102
119 4384 0321
120 4512 23
121 4530 42
122 4579 00101
123 4619 011
124 4658 00122
125 4662 23001
126 4714 00202
127 4736 021
128 4768 0013
129 4790 2000
130 4798 00202
131 4808 02203
132 4814 00101
133 4818 12
134 4841 0011
135 4870 040020
136 4960 0011
137 4968 012
138 5009 12
139 5020 000001
140 5023 00102
141 5049 0000021
142 5086 2200
143 5253 2001
144 5254 30021
145 5267 10301
146 5331 001002
147 5338 022000
148 5432 0021
149 5462 013
150 5468 00101
151 5470 12
152 5479 0012002
153 5545 02011
154 5619 0013
155 5632 1011
156 5654 0332
157 5659 012
158 5664 2202
159 5710 022001
160 5789 24
161 5823 000303
162 5849 001001
163 5910 23001
164 5925 001002
165 5993 2220301
166 6009 0001
167 6011 0213
168 6113 0012
169 6148 012
170 6154 01001
171 6185 0011
172 6211 24
173 6226 34003
174 6233 0012
175 6279 0011
176 6295 0011
177 6317 00001
178 6372 00002
179 6388 01000
180 6393 2001
181 6400 0013
182 6410 12
183 6444 0011
184 6573 0012
185 6621 02000
186 6657 022
187 6680 222001
188 6759 00002
189 6792 22201
190 6796 0012
191 6801 24
192 6836 0022
193 6871 001003
194 6902 00102
195 6913 022
196 6959 00002
197 7054 2001
198 7088 401
199 7105 022
200 7142 00002
201 7272 00232
202 7338 00101
203 7399 202
204 7468 0012
205 7501 022
206 7520 00001
207 7569 0011
208 7604 00101
209 7627 0012
210 7694 02302
211 7699 012
212 7711 0021
213 7739 022
214 7776 0012
215 7777 00121
216 7787 022
217 7813 00002
218 7829 03000
219 7869 00102
220 7880 022
221 7883 0011
222 7884 00302
223 7892 0002
224 7931 0022001
225 7988 0001
226 7992 220201
227 8009 00231
228 8087 03001
229 8091 0011
230 8162 340301
231 8210 0013
232 8226 0012
233 8241 012
234 8275 021
235 8288 03502
236 8335 204001
237 8354 012
238 8394 021
239 8410 03000
240 8429 021
241 8435 022
242 8502 0013
243 8565 0204
244 8582 42
245 8584 00202
246 8597 03202
247 8601 01000
248 8615 0002
249 8628 0012
250 8636 001
251 8683 00102
252 8780 0011
253 8814 0003001
254 8819 0012
255 8887 002104
256 8918 302
257 8948 201
258 8966 011
259 8972 132
260 9022 0011
261 9023 0222
262 9075 00202
263 9093 00102
264 9138 02203
265 9143 12
266 9168 00001
267 9177 022
268 9189 0012
269 9240 3001
270 9476 0322
271 9520 01201
272 9554 2001
273 9564 00102
274 9586 2302
275 9622 3001
276 9654 001022
277 9683 00002
278 9758 301
279 9797 00003
280 9832 022
281 9888 0201
282 9978 10303
283 9995 030111
284 10013 012
285 10034 03042
286 10172 00101
287 10266 001032
288 10287 011
289 10330 00202
290 10507 0002
291 10515 022
292 10601 021
293 10621 022
294 10634 12000
295 10644 0332
296 10650 03001
297 10666 02002
298 10669 021
299 10672 0010012
300 10793 0014
301 5 400
302 20 032
303 46 0120001
304 105 000001
305 118 0011
306 150 00322
307 160 000102
308 307 00002
309 364 00002
310 374 00101
311 430 0002102
312 468 12001
313 521 0001002
314 539 130031
315 552 0000002
316 624 0002
317 628 02041
318 671 00202
319 726 012
320 734 0023
321 828 030011
322 844 042001
323 980 0000000
324 990 0202001
325 991 01003
326 1001 001002
327 1021 00110000
328 1156 0000001
329 1368 01023
330 1369 020202
331 1438 000201
332 1554 000122
333 1567 000231
334 1597 0302
335 1599 020001
336 1638 0300200
337 1715 300021
338 1731 0030001
339 1741 4002
340 1892 302
341 1911 0021
342 1912 42
343 1932 00200200
344 2003 003012
345 2033 00001
346 2062 00001
347 2154 000101
348 2388 00012
349 2423 13002
350 2462 0202000
351 2472 010001
352 2481 00200202
353 2504 0203000
354 2515 0030002
355 2546 0002203
356 2591 01001
357 2638 001301
358 2690 011
359 2754 0022
360 2830 030001
361 2893 0010000
362 3001 000102
363 3045 130001
364 3052 022
365 3090 001002
366 3117 0000001
367 3158 001002
368 3230 0520001
369 3232 0011
370 3276 0203
371 3334 010202
372 3337 301
373 3392 0000022
374 3427 000002
375 3463 00202
376 3472 000203001
377 3499 022
378 3512 402
379 3522 0000000
380 3563 0001002
381 3606 0402
382 3618 13302
383 3622 00002
384 3728 00202
385 3730 00101
386 3744 0102
387 3851 030000
388 3859 3301
389 3877 02011
390 3907 0232
391 3949 0000002
392 3991 00000
393 4111 03001
394 4120 00022002
395 4163 0001001
396 4225 00011
397 4251 0302
398 4319 000101
399 4343 204
400 4433 040000
401 4437 003001
402 4474 002200200
403 4562 000002
404 4578 0011
405 4594 22001
406 4633 202
407 4725 020302
408 4781 0011
409 4809 020001
410 4822 140001
411 4840 103000
412 4957 0020000
413 4963 021
414 4972 014
415 4977 00002
416 4983 0011
417 5000 000001
418 5014 23
419 5028 0001002
420 5037 022
421 5045 0022
422 5130 00001
423 5143 000002
424 5150 12
425 5162 000001
426 5207 000101
427 5247 00102
428 5380 23
429 5411 00102
430 5439 0220001
431 5579 021
432 5721 230000
433 5757 003102
434 5865 0002101
435 5955 100202
436 5956 0001001
437 5961 0003000
438 6028 0012
439 6072 01001
440 6144 0013
441 6207 001002
442 6315 2002300300
443 6349 00130001
444 6382 011
445 6411 000221
446 6412 202
447 6424 00011002
448 6481 012
449 6552 00302
450 6577 00021
451 6578 00000001
452 6587 0001031
453 6683 00001
454 6739 0213
455 6831 021
456 6884 2004
457 6906 0023
458 6967 30001
459 6995 502
460 7012 00100200
461 7064 0132
462 7266 000100203
463 7294 000101
464 7295 004020402
465 7306 14
466 7314 001022
467 7349 000002
468 7491 04001
469 7526 12
470 7559 0204
471 7567 00002
472 7598 002020300
473 7702 5002
474 7779 000111
475 7782 0104
476 7860 00100
477 7868 00021
478 7905 000100
479 7928 00011
480 7992 34003
481 8155 5001
482 8162 222001
483 8185 0120002
484 8267 0000021
485 8271 011
486 8371 010000
487 8392 401
488 8397 00012
489 8398 002002023
490 8419 0001002
491 8452 022
492 8453 0010001
493 8464 00202
494 8652 0012
495 8701 10302
496 8786 000001
497 8794 0001
498 8870 031
499 8893 0002
500 8937 000001
501 9004 0030001
502 9073 00003
503 9089 00010002
504 9163 0003
505 9164 001033
506 9235 100201
507 9287 00102
508 9307 03001
509 9332 00101
510 9357 20001
511 9369 02
512 9375 00000
513 9385 1022
514 9399 2220000
515 9417 0011
516 9428 010002
517 9509 00000032
518 9533 00011
519 9578 00211
520 9601 0010001
521 9617 12
522 9660 023002
523 9662 20001
524 9771 23
525 9818 0012
526 9878 23002
527 9903 0000001
528 9920 201
529 9934 0010000
530 9957 021
531 10016 00103
532 10039 003010
533 10047 00101
534 10092 12
535 10256 00001
536 10289 2203
537 10371 00001
538 10453 3002
539 10525 0133
540 10559 021
541 10574 0001001
542 10575 00001
543 10579 2230001
544 10591 0021
545 10602 000101
546 10620 2300203
547 10628 022
548 10654 00230002
549 10720 0000001
550 10747 00000
551 10756 00021033
552 10802 0102
553 10827 0001001
554 10875 002103
555 10883 00323
556 10889 0000000
557 10894 0211
558 10901 2302
559 10939 0021
560 11053 13
561 11074 0000002
562 11133 0102
563 11135 02022003
564 11169 0020001
565 11196 233002
566 11224 12
567 11235 0122
568 11240 00102
569 11269 00011
570 11451 00201
571 11485 00101
572 11488 42
573 11495 402
574 11549 12
575 11739 022
576 11777 00300020
577 11802 0011
578 11853 440001
579 11893 0000000
580 12057 00203000
581 12070 04002
582 12139 00101
583 12210 0001002
584 12225 0041
585 12369 00213
586 12402 000102
587 12472 0103302
588 12474 002
589 12502 000102
590 12532 1202
591 12562 00003
592 12896 3000
593 12978 00030001
594 12987 022
595 12988 002101
596 13027 010000
597 13037 030001
598 13070 005021
599 13074 00100200
600 13095 00203000
601 1024 13002
602 1078 04000021
603 1576 0000111
604 2347 233
605 2590 0002020000
606 3244 0200202
607 4291 12000
608 6286 12002
609 6646 55002001
610 6788 02020001
611 7925 10022
612 7929 02013
613 13761 01020001
614 14294 20010
615 15709 00022001
616 15866 0001300000
617 15876 03030001
618 16083 010220001
619 16135 020022
620 17110 001102
621 17446 01302
622 17876 0220001
623 18375 33001
624 19827 22003
625 19862 14001
626 20652 001030001
627 20797 000020001
628 22172 000303002
629 25369 002200001
630 27059 02000010
631 27540 00430002
632 27736 002002201
633 28260 1302
634 28532 01000021
635 28593 001002201
636 28807 001103
637 29158 002002001
638 30379 0202033
639 30393 00100201
640 30655 010201
641 30698 020300
642 32234 00300302
643 33026 2300021
644 33204 00020002200
645 33338 002200201
646 33841 2300
647 33965 2200301
648 34093 0000021
649 34577 22300000
650 34639 100023
651 34718 000002000
652 35167 033030000
653 35391 0111
654 35452 022001
655 35573 0130203
656 35963 002002011
657 36883 0330002
658 37382 0200022
659 38167 0001000012
660 39049 44002001
661 39328 0002020001
662 40173 1301
663 40289 00200032
664 42033 01203024
665 42051 003003024
666 42284 0200022
667 42711 03030002
668 43097 00200202
669 43276 0002000301
670 43384 30010002
671 44088 000030000
672 44344 3400000
673 44428 2000202
674 44444 1402000
675 45495 1301
676 45710 0204001
677 45989 203400001
678 46107 023002
679 46914 0202000
680 47074 00020300302
681 47681 0022003
682 48020 0203001
683 48258 300300001
684 49129 3300000
685 49231 001200302
686 50316 0002003001
687 50680 0020100
688 50882 20001002
689 51171 12202
690 51415 120001
691 52071 000200023
692 52289 00000021
693 53045 00010003011
694 53750 23002000
695 55548 032030003
696 56663 022002
697 57848 0002102
698 57927 20300
699 58116 2000010010
700 58265 002021
701 58649 330001
702 58853 02020302
703 58863 02030201
704 59135 1300000
705 59157 0000003001
706 59166 00120002
707 60350 022001
708 61241 0020022001
709 62335 000000302
710 62348 0020030200
711 62420 3400202
712 63984 2202
713 64408 00030000
714 64761 10302
715 65993 001003001
716 66037 02020000
717 66404 0001101
718 66561 00013030002
719 66736 00200303
720 67853 20301
721 68055 00010303
722 68148 2303
723 68259 2000021
724 68293 01040000
725 68597 004000301
726 68785 022030001
727 69472 0202000
728 69515 020402
729 69753 0001002001
730 70063 00120001
731 70075 04040002
732 70397 00202002
733 70541 10022
734 71657 010302
735 71878 202400001
736 72026 14001
737 72680 00221
738 72775 01020000
739 73137 0001000200
740 73299 0000112
741 73468 0303200301
742 73815 000100034
743 75439 000220003011
744 75530 000133
745 75983 200221
746 76469 10300011
747 77144 00000010
748 79432 03000020
749 79504 20023
750 79541 13001
751 80608 000020001
752 81056 0001000201
753 81330 02200001
754 81829 02200000
755 82648 03302
756 83230 0002000202
757 83985 0200121
758 84684 2000011
759 85411 0000330000
760 86220 0043002
761 86704 00230030302
762 87322 202002
763 87621 3000300001
764 88084 20203000
765 88203 12200001
766 88555 00100021
767 88952 1403
768 90161 00022000200
769 90433 000030204
770 90676 00010011
771 91688 0002200001
772 91958 202001
773 92494 1022
774 93769 23000
775 94165 0002200001
776 94984 001003000
777 95051 03304001
778 95067 03004300000
779 95314 0010030011
780 95456 0202002
781 95739 0000020001
782 96646 0120203
783 97373 020011002001
784 98546 34005
785 98603 020302
786 99047 00020102
787 100922 000010201
788 101083 02000032
789 103103 20400001
790 103832 20300201
791 105133 01030002
792 105316 204002
793 105400 00332
794 105643 002300000
795 106306 00100201
796 106674 0000103001
797 106675 02020000
798 107966 010020
799 108190 222004
800 108302 00000200
801 108844 00023002
802 109100 0012002202
803 110043 0022003000
804 110098 0103003
805 112079 230302
806 112930 2300001
807 113160 00200202
808 113179 022000
809 113311 20230004
810 113514 03305
811 113779 2300000
812 114327 03000021
813 114882 01000011
814 115700 0000100033
815 116253 002002000
816 116682 304001
817 117087 120002
818 119058 01020200
819 120010 300032
820 120534 000200000
821 121018 0000202001
822 121274 22002
823 122550 0001000201
824 122935 02030203
825 123340 01000201
826 123884 01302001
827 124104 4400001
828 124463 001000301
829 124669 01020201
830 124747 23020021
831 125273 010201
832 125991 1020002
833 126739 0001000202
834 127542 33002000
835 127725 0023003001
836 127883 2302
837 128152 002003001
838 128835 0303004
839 129443 2001020002
840 129765 000201002
841 130106 0001000011
842 130567 13000300
843 130680 3342
844 131178 2201
845 131640 00030202001
846 133116 2220001
847 133150 0130001
848 134230 0020020010
849 135634 0330403000
850 135764 00002032
851 137642 03050001
852 137980 3330010
853 138367 0003000301
854 138391 00102002
855 138848 00200200
856 139042 00002301
857 139532 140001
858 139698 01200002
859 140023 3000300
860 141332 00000021
861 141603 2300
862 143305 00010003011
863 143872 00000202
864 144825 0103004
865 145365 000302002
866 146089 0001003001
867 148004 3002000
868 148115 0000130003
869 148389 00100202
870 148475 00012000300
871 148775 00204
872 148847 2300000
873 149157 0220001
874 149489 0603002
875 150104 0102202
876 150791 00001002002
877 150855 0023003
878 150985 0002000200
879 151039 0020010002
880 152752 1202
881 153204 02030000
882 153839 000200303
883 154478 020330011
884 155087 22002
885 156061 02000201
886 156225 44021
887 156400 0000000201
888 156600 001003000
889 156748 02030001
890 157607 0010204
891 158118 001020001
892 158141 02060000
893 158513 020202
894 159349 00120002
895 159544 010220000
896 160041 4020000
897 162010 230022
898 163441 22202
899 163608 0102022
900 163675 0200020
