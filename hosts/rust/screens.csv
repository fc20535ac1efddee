width,density,visits
360,3,9100
375,2,4300
390,3,15800
393,2.75,5200
412,2.625,11400
430,3,6100
768,2,2300
820,2,1900
1280,1.5,3800
1366,1,5600
1440,2,7400
1536,1.25,6900
1920,1,17200
2560,1,2600
