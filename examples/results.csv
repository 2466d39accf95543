student;module;grade;date;topic_de;topic_en
4100101;ALG;1,7;16.02.2024;;
4100101;SWT;2,0;23.02.2024;;
4100101;SEM;1,3;12.07.2024;;
4100101;PRO;1,0;14.02.2025;;
4100101;KOM;5,0;19.07.2024;;
4100101;KOM;2,3;27.09.2024;;
4100101;LOG;3,0;20.02.2024;;
4100101;KRY;1,0;22.07.2024;;
4100101;ML;1,3;18.02.2025;;
4100101;DB;2,7;26.02.2024;;
4100101;NET;1,7;25.07.2024;;
4100101;VER;2,0;21.02.2025;;
4100101;GRA;3,3;24.07.2025;;
4100101;BWL;1,3;17.07.2025;;
4100101;SCH;bestanden;30.01.2025;;
4100101;ETH;bestanden;10.07.2025;;
4100101;MA;1,15;27.03.2026;Verifikation nebenläufiger Datenstrukturen;Verifying Concurrent Data Structures
4100202;ALG;2,7;14.02.2025;;
4100202;ALG;1,7;04.04.2025;;
4100202;SWT;2,3;21.02.2025;;
4100202;SEM;1,7;11.07.2025;;
4100202;PRO;1,3;13.02.2026;;
4100202;KOM;3,3;18.07.2025;;
4100202;LOG;2,0;19.02.2025;;
4100202;KRY;1,3;21.07.2025;;
4100202;ML;1,0;17.02.2026;;
4100202;UEB;2,3;24.07.2025;;
4100202;DB;anerkannt;15.10.2024;;
4100202;BWL;2,7;20.02.2026;;
4100202;NET;3,0;23.02.2026;;
4100202;SCH;bestanden;29.01.2026;;
4100202;SPA;bestanden;09.07.2025;;
4100202;MA;1,7;30.09.2026;Lernverfahren für die Registerzuteilung;Learning to Allocate Registers
4100303;ALG;1,3;14.02.2025;;
4100303;SWT;1,7;21.02.2025;;
4100303;SEM;1,0;11.07.2025;;
4100303;PRO;1,3;13.02.2026;;
4100303;KRY;1,7;21.07.2025;;
4100303;VER;2,0;20.02.2026;;
4100303;ML;1,3;17.02.2026;;
4100303;LOG;2,3;19.02.2025;;
4100303;DB;2,0;25.02.2025;;
4100303;SCH;bestanden;29.01.2026;;
