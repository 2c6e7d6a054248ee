customer,email,status,account,channel,ordered_on,paid_on,gross,net
C-168,tara.ito@example.com,paid,customer,app,2026-09-22,2026-09-22,29.00,29.00
C-222,Chloe.eze@example.com,paid,customer,reseller,2026-09-24,2026-10-08,99.00,99.00
C-122,elif.ortiz@example.com,paid,customer,app,2026-09-25,2026-09-25,149.00,126.65
C-142,oberg41@example.org,paid,customer,web,2026-09-26,2026-09-29,49.00,44.10
C-177,pia.haas@example.com,refunded,customer,web,2026-09-26,2026-10-05,29.00,29.00
C-188,vic.haas@example.com,paid,customer,app,2026-09-26,2026-09-26,29.00,29.00
C-193,quinn.abara@example.com,refunded,customer,web,2026-09-26,2026-09-26,49.00,49.00
C-104,omar.diaz@example.com,paid,customer,app,2026-09-27,2026-09-28,240.00,240.00
C-196,Wen.park@example.com,paid,customer,reseller,2026-09-27,2026-09-30,149.00,149.00
C-136,chloe.novak@example.com,paid,customer,app,2026-09-28,2026-10-12,49.00,41.65
C-149,jo.park@example.com,trial,customer,web,2026-09-28,,0.00,0.00
C-145,yara.costa@example.com,canceled,test,web,2026-09-29,,149.00,149.00
C-116,vic.diaz@example.com,trial,customer,web,2026-09-30,,0.00,0.00
C-157,Uma.berg@example.com,paid,customer,app,2026-10-01,2026-10-10,49.00,41.65
C-192,lena.kerr@example.com,paid,customer,web,2026-10-02,2026-10-02,99.00,84.15
C-204,lena.ito@example.com,paid,customer,reseller,2026-10-02,2026-10-03,29.00,29.00
C-103,rosa.ito@example.com,paid,customer,app,2026-10-03,2026-10-06,99.00,99.00
C-132,elif.abara@example.com,trial,customer,web,2026-10-03,,0.00,0.00
C-146,quinn.ito@example.com,trial,customer,web,2026-10-04,,0.00,0.00
C-195,adiaz94@example.org,paid,customer,web,2026-10-04,2026-10-07,29.00,26.10
C-156,nia.ortiz@example.com,paid,customer,web,2026-10-05,2026-10-05,99.00,99.00
C-163,kai.gill@example.com,paid,customer,web,2026-10-05,2026-10-14,149.00,149.00
C-121,ben.gill@example.com,trial,customer,web,2026-10-06,,0.00,0.00
C-174,zoe.haas@example.com,paid,customer,web,2026-10-06,2026-10-06,149.00,149.00
C-187,wen.gill@example.com,trial,customer,app,2026-10-06,,0.00,0.00
C-203,nia.lund@example.com,paid,customer,web,2026-10-06,2026-10-06,149.00,134.10
C-137,sam.mori@example.com,paid,customer,app,2026-10-08,2026-10-08,29.00,26.10
C-138,chloe.diaz@example.com,paid,customer,web,2026-10-08,2026-10-22,29.00,24.65
C-126,uma.lund@example.com,paid,customer,web,2026-10-09,2026-10-18,29.00,29.00
C-209,hana.ito@example.com,refunded,customer,web,2026-10-09,2026-10-10,49.00,49.00
C-220,Elif.kerr@example.com,paid,customer,app,2026-10-09,2026-10-23,29.00,24.65
C-230,ben.ortiz@example.com,paid,customer,app,2026-10-09,2026-10-09,149.00,126.65
C-142,oberg41@example.org,paid,customer,web,2026-10-11,2026-10-13,240.00,240.00
C-182,hana.lund@example.com,refunded,customer,app,2026-10-12,2026-10-12,99.00,99.00
C-208,pia.fox@example.com,paid,customer,web,2026-10-13,2026-10-27,149.00,134.10
C-231,uma.diaz@example.com,paid,customer,web,2026-10-13,2026-10-13,29.00,24.65
C-109,npark8@example.org,trial,customer,app,2026-10-14,,0.00,0.00
C-129,yara.berg@example.com,paid,customer,app,2026-10-14,2026-10-14,240.00,240.00
C-202,jo.gill@example.com,trial,customer,web,2026-10-15,,0.00,0.00
C-161,pia.lund@example.com,trial,customer,app,2026-10-16,,0.00,0.00
C-195,ada.diaz@example.com,paid,customer,web,2026-10-16,2026-10-30,240.00,240.00
C-222,chloe.eze@example.com,trial,customer,reseller,2026-10-16,,0.00,0.00
C-181,jo.ito@example.com,canceled,customer,app,2026-10-17,,149.00,149.00
C-106,vic.ito@example.com,paid,customer,web,2026-10-18,2026-10-18,49.00,49.00
C-183,elif.gill@example.com,refunded,customer,web,2026-10-19,2026-10-20,29.00,26.10
C-123,elif.fox@example.com,paid,customer,web,2026-10-20,2026-10-21,240.00,216.00
C-191,mo.kerr@example.com,paid,customer,app,2026-10-20,2026-10-23,29.00,29.00
C-196,wen.park@example.com,trial,customer,reseller,2026-10-21,,0.00,0.00
C-216,Gus.jha@example.com,trial,customer,app,2026-10-21,,0.00,0.00
C-138,chloe.diaz@example.com,trial,customer,web,2026-10-23,,0.00,0.00
C-150,hjha49@example.org,paid,customer,app,2026-10-24,2026-11-07,240.00,240.00
C-117,rosa.eze@example.com,paid,customer,reseller,2026-10-25,2026-11-08,99.00,84.15
C-160,gus.gill@example.com,refunded,customer,web,2026-10-26,2026-11-04,49.00,49.00
C-146,quinn.ito@example.com,paid,customer,web,2026-10-27,2026-10-27,240.00,216.00
C-152,hana.eze@example.com,trial,customer,app,2026-10-27,,0.00,0.00
C-199,uma.novak@example.com,paid,customer,web,2026-10-27,2026-11-05,240.00,240.00
C-165,tara.fox@example.com,paid,staff,app,2026-10-28,2026-11-06,49.00,41.65
C-167,kai.lund@example.com,paid,customer,web,2026-10-28,2026-10-28,149.00,126.65
C-201,nia.abara@example.com,paid,customer,web,2026-10-28,2026-10-29,240.00,216.00
C-128,ben.haas@example.com,refunded,customer,web,2026-10-29,2026-10-29,99.00,99.00
C-197,dev.diaz@example.com,paid,customer,app,2026-10-29,2026-11-12,240.00,204.00
C-227,omar.eze@example.com,paid,customer,web,2026-10-29,2026-10-29,149.00,149.00
C-189,chloe.ortiz@example.com,paid,staff,reseller,2026-10-30,2026-10-31,49.00,49.00
C-198,femi.abara@example.com,refunded,customer,web,2026-10-30,2026-11-08,149.00,134.10
C-115,hana.diaz@example.com,paid,customer,reseller,2026-11-01,2026-11-01,29.00,24.65
C-162,chloe.costa@example.com,paid,customer,app,2026-11-03,2026-11-03,29.00,29.00
C-195,ada.diaz@example.com,paid,customer,web,2026-11-03,2026-11-04,149.00,126.65
C-224,hana.gill@example.com,paid,customer,app,2026-11-04,2026-11-18,240.00,240.00
C-157,uma.berg@example.com,paid,customer,app,2026-11-05,2026-11-08,49.00,49.00
C-158,lena.abara@example.com,refunded,customer,web,2026-11-06,2026-11-06,29.00,26.10
C-173,rosa.haas@example.com,paid,customer,web,2026-11-06,2026-11-09,49.00,44.10
C-178,gus.park@example.com,paid,customer,web,2026-11-06,2026-11-07,49.00,49.00
C-207,quinn.ortiz@example.com,paid,test,web,2026-11-06,2026-11-07,49.00,49.00
C-210,rosa.diaz@example.com,paid,customer,web,2026-11-06,2026-11-20,29.00,24.65
C-111,pia.eze@example.com,paid,customer,web,2026-11-07,2026-11-07,149.00,149.00
C-166,mo.berg@example.com,trial,test,web,2026-11-07,,0.00,0.00
C-136,chloe.novak@example.com,paid,customer,app,2026-11-09,2026-11-18,49.00,49.00
C-172,tgill71@example.org,trial,customer,web,2026-11-09,,0.00,0.00
C-220,elif.kerr@example.com,canceled,customer,app,2026-11-10,,29.00,29.00
C-223,chloe.fox@example.com,paid,customer,web,2026-11-10,2026-11-10,149.00,149.00
C-140,lena.eze@example.com,paid,customer,web,2026-11-12,2026-11-12,149.00,149.00
C-141,dev.ortiz@example.com,paid,customer,app,2026-11-12,2026-11-13,49.00,49.00
C-161,pia.lund@example.com,paid,customer,app,2026-11-12,2026-11-12,29.00,24.65
C-135,mo.eze@example.com,paid,customer,web,2026-11-14,2026-11-16,49.00,49.00
C-159,gus.abara@example.com,paid,customer,app,2026-11-14,2026-11-28,49.00,49.00
C-194,rosa.kerr@example.com,paid,customer,app,2026-11-14,2026-11-23,29.00,29.00
C-205,hana.berg@example.com,refunded,customer,web,2026-11-15,2026-11-24,49.00,41.65
C-219,pia.kerr@example.com,paid,customer,app,2026-11-15,2026-11-29,49.00,49.00
C-229,femi.fox@example.com,paid,customer,app,2026-11-15,2026-11-15,240.00,240.00
C-119,lena.berg@example.com,canceled,customer,app,2026-11-16,,49.00,49.00
C-217,wen.jha@example.com,paid,customer,app,2026-11-16,2026-11-17,99.00,99.00
C-108,vic.park@example.com,paid,customer,web,2026-11-17,2026-11-18,29.00,26.10
C-118,ada.eze@example.com,paid,customer,web,2026-11-17,2026-12-01,149.00,149.00
C-145,yara.costa@example.com,paid,test,web,2026-11-17,2026-11-19,49.00,41.65
C-108,vic.park@example.com,paid,customer,web,2026-11-18,2026-12-02,29.00,26.10
C-133,elif.eze@example.com,paid,customer,web,2026-11-18,2026-11-18,29.00,26.10
C-174,zhaas73@example.org,paid,customer,web,2026-11-18,2026-11-27,49.00,49.00
C-138,chloe.diaz@example.com,paid,customer,web,2026-11-19,2026-11-20,49.00,41.65
C-187,wgill86@example.org,trial,customer,app,2026-11-19,,0.00,0.00
C-203,nlund102@example.org,paid,customer,web,2026-11-19,2026-11-20,99.00,84.15
C-219,pia.kerr@example.com,paid,customer,app,2026-11-20,2026-12-04,240.00,240.00
C-101,sam.costa@example.com,paid,customer,web,2026-11-21,2026-11-24,49.00,49.00
C-151,zoe.fox@example.com,refunded,staff,web,2026-11-21,2026-12-05,99.00,99.00
C-133,eeze32@example.org,paid,customer,web,2026-11-22,2026-11-24,49.00,49.00
C-164,vic.gill@example.com,trial,customer,app,2026-11-24,,0.00,0.00
C-105,ada.lund@example.com,paid,customer,web,2026-11-25,2026-11-26,29.00,26.10
C-190,femi.berg@example.com,paid,customer,reseller,2026-11-27,2026-12-06,149.00,149.00
C-107,ada.kerr@example.com,paid,customer,app,2026-11-28,2026-12-07,49.00,49.00
C-125,gus.kerr@example.com,refunded,customer,web,2026-11-28,2026-11-28,240.00,240.00
C-142,omar.berg@example.com,canceled,customer,web,2026-11-28,,149.00,134.10
C-212,wen.ortiz@example.com,paid,customer,web,2026-11-28,2026-11-30,240.00,240.00
C-216,gus.jha@example.com,canceled,customer,app,2026-11-29,,29.00,29.00
C-232,ivan.haas@example.com,refunded,customer,app,2026-11-29,2026-11-30,29.00,29.00
C-141,dev.ortiz@example.com,paid,customer,app,2026-12-01,2026-12-15,49.00,49.00
C-184,wen.kerr@example.com,trial,customer,web,2026-12-01,,0.00,0.00
C-169,omar.abara@example.com,refunded,test,web,2026-12-02,2026-12-02,99.00,99.00
C-212,wen.ortiz@example.com,refunded,customer,web,2026-12-02,2026-12-02,149.00,149.00
C-186,jo.jha@example.com,paid,customer,web,2026-12-03,2026-12-06,49.00,49.00
C-124,wen.eze@example.com,paid,customer,web,2026-12-04,2026-12-04,149.00,149.00
C-155,nia.fox@example.com,paid,customer,app,2026-12-04,2026-12-04,49.00,44.10
C-214,hana.haas@example.com,paid,customer,reseller,2026-12-04,2026-12-05,99.00,99.00
C-118,ada.eze@example.com,paid,customer,web,2026-12-05,2026-12-05,49.00,49.00
C-170,dev.lund@example.com,paid,customer,app,2026-12-05,2026-12-07,49.00,49.00
C-171,uma.kerr@example.com,canceled,customer,app,2026-12-05,,49.00,49.00
C-135,meze34@example.org,paid,customer,web,2026-12-06,2026-12-09,49.00,49.00
C-154,pia.ito@example.com,paid,test,web,2026-12-06,2026-12-09,149.00,149.00
C-133,elif.eze@example.com,paid,customer,web,2026-12-07,2026-12-16,149.00,134.10
C-151,zoe.fox@example.com,trial,staff,web,2026-12-07,,0.00,0.00
C-175,sam.novak@example.com,paid,customer,app,2026-12-07,2026-12-08,29.00,24.65
C-110,kai.ito@example.com,paid,test,reseller,2026-12-08,2026-12-22,240.00,240.00
C-184,wkerr83@example.org,refunded,customer,web,2026-12-09,2026-12-18,149.00,134.10
C-200,zoe.ito@example.com,refunded,staff,web,2026-12-09,2026-12-11,49.00,49.00
C-144,lena.fox@example.com,refunded,customer,app,2026-12-10,2026-12-13,29.00,24.65
C-139,ivan.costa@example.com,paid,customer,web,2026-12-11,2026-12-25,49.00,49.00
C-131,ada.ito@example.com,paid,customer,app,2026-12-13,2026-12-13,49.00,49.00
C-153,hana.abara@example.com,paid,customer,web,2026-12-13,2026-12-13,49.00,49.00
C-130,zoe.novak@example.com,paid,customer,web,2026-12-14,2026-12-15,49.00,44.10
C-204,lena.ito@example.com,paid,customer,reseller,2026-12-14,2026-12-28,49.00,49.00
C-213,omar.gill@example.com,refunded,customer,web,2026-12-14,2026-12-14,99.00,99.00
C-218,rosa.novak@example.com,paid,customer,web,2026-12-15,2026-12-29,149.00,149.00
C-127,ada.berg@example.com,paid,customer,web,2026-12-17,2026-12-20,149.00,149.00
C-102,ivan.park@example.com,paid,customer,app,2026-12-18,2026-12-18,49.00,44.10
C-109,nia.park@example.com,paid,customer,app,2026-12-18,2026-12-20,99.00,99.00
C-113,ada.ortiz@example.com,paid,test,web,2026-12-18,2026-12-21,49.00,49.00
C-131,ada.ito@example.com,canceled,customer,app,2026-12-18,,149.00,149.00
C-147,ben.costa@example.com,paid,customer,web,2026-12-18,2026-12-20,49.00,49.00
C-176,vic.mori@example.com,paid,customer,web,2026-12-18,2026-12-18,29.00,24.65
C-179,mnovak78@example.org,paid,staff,web,2026-12-18,2026-12-18,149.00,134.10
C-211,zoe.jha@example.com,refunded,customer,app,2026-12-18,2026-12-18,149.00,149.00
C-131,ada.ito@example.com,paid,customer,app,2026-12-19,2026-12-22,29.00,29.00
C-221,ada.mori@example.com,paid,customer,web,2026-12-21,2026-12-21,149.00,149.00
C-182,hana.lund@example.com,refunded,customer,app,2026-12-22,2026-12-22,29.00,24.65
C-137,sam.mori@example.com,paid,customer,app,2026-12-23,2026-12-23,240.00,240.00
C-139,ivan.costa@example.com,paid,customer,web,2026-12-23,2026-12-23,29.00,24.65
C-204,lito103@example.org,paid,customer,reseller,2026-12-23,2026-12-24,49.00,49.00
C-120,wen.costa@example.com,trial,customer,app,2026-12-25,,0.00,0.00
C-157,uma.berg@example.com,paid,customer,app,2026-12-25,2026-12-27,49.00,49.00
C-192,lena.kerr@example.com,paid,customer,web,2026-12-25,2026-12-25,240.00,240.00
C-162,chloe.costa@example.com,paid,customer,app,2026-12-27,2026-12-27,149.00,134.10
C-134,femi.diaz@example.com,refunded,customer,web,2026-12-29,2026-12-29,49.00,41.65
C-179,mo.novak@example.com,paid,staff,web,2026-12-29,2026-12-29,240.00,240.00
C-180,uma.ito@example.com,paid,customer,app,2026-12-29,2027-01-01,149.00,149.00
C-228,dev.park@example.com,paid,customer,web,2026-12-31,2026-12-31,49.00,44.10
C-150,hana.jha@example.com,paid,customer,app,2027-01-01,2027-01-01,149.00,149.00
C-172,tara.gill@example.com,paid,customer,web,2027-01-01,2027-01-04,49.00,44.10
C-185,mo.jha@example.com,trial,customer,web,2027-01-01,,0.00,0.00
C-215,sam.fox@example.com,paid,customer,web,2027-01-01,2027-01-01,149.00,134.10
C-109,npark8@example.org,paid,customer,app,2027-01-02,2027-01-05,149.00,149.00
C-141,dortiz40@example.org,paid,customer,app,2027-01-02,2027-01-05,240.00,240.00
C-114,sam.berg@example.com,paid,staff,web,2027-01-03,2027-01-03,29.00,29.00
C-226,quinn.berg@example.com,paid,customer,reseller,2027-01-03,2027-01-03,49.00,44.10
C-206,yara.ito@example.com,paid,customer,app,2027-01-04,2027-01-04,49.00,49.00
C-112,wen.ito@example.com,trial,customer,web,2027-01-05,,0.00,0.00
C-143,wen.lund@example.com,paid,customer,app,2027-01-05,2027-01-05,149.00,149.00
C-225,uma.fox@example.com,refunded,customer,web,2027-01-05,2027-01-05,49.00,49.00
C-104,omar.diaz@example.com,paid,customer,app,2027-01-06,2027-01-07,240.00,216.00
C-148,chloe.ito@example.com,paid,customer,web,2027-01-06,2027-01-06,240.00,240.00
