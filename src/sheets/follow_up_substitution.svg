<svg xmlns="http://www.w3.org/2000/svg" width="794" height="2246" viewBox="0 0 794 2246">
<title>How Old Are They Now?</title>
<style>
@page { size: 794px 1123px; margin: 0 }
text { font-family: Helvetica, Arial, "Liberation Sans", sans-serif; fill: #22262b }
.title { font-size: 24px; font-family: Georgia, "Liberation Serif", serif; font-weight: bold }
.heading { font-size: 16px; font-weight: bold }
.body { font-size: 15px }
.caption { font-size: 12.5px }
.math { font-size: 14px; font-family: "Times New Roman", "Liberation Serif", serif }
.note { font-size: 11px; fill: #565e68 }
.inside { font-size: 9.5px; fill: #fff; font-weight: bold }
.rule { stroke: #aeb5bd }
.grid { stroke: #e3e7eb }
.today { stroke: #22262b }
.moment { stroke: #565e68; stroke-dasharray: 2 2 }
</style>
<rect width="100%" height="100%" fill="#fff"/>
<svg class='page' role='group' y='0' width='794' height='1123' viewBox='-56 0 794 1123'>
<text x='0' y='66' class='title' text-anchor='start'>How Old Are They Now?</text>
<text x='682' y='66' class='caption' text-anchor='end'>Name: __________________________</text>
<text x='0' y='86' class='note' text-anchor='start'>All ages are whole numbers of years. Count “ago” and “in” from today.</text>
<line x1='0' y1='96' x2='682' y2='96' class='today'/>
<g transform='translate(0 108)'>
<g transform='translate(0 0)'>
<text x='0' y='23.6' class='heading' text-anchor='start'>Riddle 1</text>
<text x='0' y='45.7' class='body' text-anchor='start'>Hana is looking at old photos with her aunt Tara.</text>
<text x='24' y='71.5' class='body' text-anchor='end'>1.</text>
<text x='30' y='71.5' class='body' text-anchor='start'>Tara is seven years older than Hana will be when Tara is 70.</text>
<text x='24' y='93.2' class='body' text-anchor='end'>2.</text>
<text x='30' y='93.2' class='body' text-anchor='start'>One year ago, Tara was three times as old as her niece is now.</text>
<text x='0' y='119' class='body' text-anchor='start'>How old are they now?</text>
<text x='0' y='140.7' class='body' text-anchor='start'>How old were Hana and Tara two years ago?</text>
<text x='630' y='300' class='body' text-anchor='end'>Tara</text>
<line x1='636' y1='302' x2='682' y2='302' class='today'/>
<text x='500' y='300' class='body' text-anchor='end'>Hana</text>
<line x1='506' y1='302' x2='552' y2='302' class='today'/>
<line x1='0' y1='316' x2='682' y2='316' class='grid'/>
</g>
</g>
<text x='0' y='1087' class='note' text-anchor='start'>Made with --seed 4 --count 1 --level medium --ago 2</text>
<text x='682' y='1087' class='note' text-anchor='end'>Page 1 of 2</text>
</svg>
<svg class='page' role='group' y='1123' width='794' height='1123' viewBox='-56 0 794 1123'>
<text x='0' y='66' class='title' text-anchor='start'>How Old Are They Now?</text>
<text x='682' y='66' class='caption' text-anchor='end'>Answer key</text>
<text x='0' y='86' class='note' text-anchor='start'>Each bar starts at a birth. A thin bar is the age that sets a clue’s time.</text>
<line x1='0' y1='96' x2='682' y2='96' class='today'/>
<g transform='translate(0 108)'>
<g transform='translate(0 0)'>
<text x='0' y='21.6' class='heading' text-anchor='start'>Riddle 1: Hana is 15 and Tara is 46.</text>
<text x='0' y='43.7' class='body' text-anchor='start'>Two years ago, Hana was 13 and Tara was 44.</text>
<g transform='translate(0 49)'>
<text x='134' y='16' class='note' text-anchor='end'>years from today</text>
<line x1='150' y1='24' x2='550' y2='24' class='rule'/>
<text x='150' y='16' class='note' text-anchor='middle'>−50</text>
<line x1='150' y1='20' x2='150' y2='24' class='rule'/>
<text x='200' y='16' class='note' text-anchor='middle'>−40</text>
<line x1='200' y1='20' x2='200' y2='24' class='rule'/>
<text x='250' y='16' class='note' text-anchor='middle'>−30</text>
<line x1='250' y1='20' x2='250' y2='24' class='rule'/>
<text x='300' y='16' class='note' text-anchor='middle'>−20</text>
<line x1='300' y1='20' x2='300' y2='24' class='rule'/>
<text x='350' y='16' class='note' text-anchor='middle'>−10</text>
<line x1='350' y1='20' x2='350' y2='24' class='rule'/>
<text x='400' y='16' class='note' text-anchor='middle'>today</text>
<line x1='400' y1='20' x2='400' y2='24' class='rule'/>
<text x='450' y='16' class='note' text-anchor='middle'>+10</text>
<line x1='450' y1='20' x2='450' y2='24' class='rule'/>
<text x='500' y='16' class='note' text-anchor='middle'>+20</text>
<line x1='500' y1='20' x2='500' y2='24' class='rule'/>
<text x='550' y='16' class='note' text-anchor='middle'>+30</text>
<line x1='550' y1='20' x2='550' y2='24' class='rule'/>
<g transform='translate(0 24)'>
<line x1='150' y1='0' x2='150' y2='36' class='grid'/>
<line x1='200' y1='0' x2='200' y2='36' class='grid'/>
<line x1='250' y1='0' x2='250' y2='36' class='grid'/>
<line x1='300' y1='0' x2='300' y2='36' class='grid'/>
<line x1='350' y1='0' x2='350' y2='36' class='grid'/>
<line x1='400' y1='0' x2='400' y2='36' class='today'/>
<line x1='450' y1='0' x2='450' y2='36' class='grid'/>
<line x1='500' y1='0' x2='500' y2='36' class='grid'/>
<line x1='550' y1='0' x2='550' y2='36' class='grid'/>
<text x='134' y='14' class='note' text-anchor='end'>Hana today</text>
<rect x='325' y='3.5' width='75' height='13' rx='2' fill='#1f6fb2' stroke='#fff'/>
<text x='362.5' y='13.4' class='inside' text-anchor='middle'>15</text>
<text x='560' y='14' class='note' text-anchor='start'>15</text>
<text x='134' y='30' class='note' text-anchor='end'>Tara today</text>
<rect x='170' y='19.5' width='230' height='13' rx='2' fill='#c8551b' stroke='#fff'/>
<text x='285' y='29.4' class='inside' text-anchor='middle'>46</text>
<text x='560' y='30' class='note' text-anchor='start'>46</text>
</g>
<text x='14' y='76.8' class='caption' text-anchor='end'>1.</text>
<text x='20' y='76.8' class='caption' text-anchor='start'>Tara is seven years older than Hana will be when Tara is 70.</text>
<g transform='translate(0 81.1)'>
<line x1='150' y1='0' x2='150' y2='52' class='grid'/>
<line x1='200' y1='0' x2='200' y2='52' class='grid'/>
<line x1='250' y1='0' x2='250' y2='52' class='grid'/>
<line x1='300' y1='0' x2='300' y2='52' class='grid'/>
<line x1='350' y1='0' x2='350' y2='52' class='grid'/>
<line x1='400' y1='0' x2='400' y2='52' class='today'/>
<line x1='450' y1='0' x2='450' y2='52' class='grid'/>
<line x1='500' y1='0' x2='500' y2='52' class='grid'/>
<line x1='550' y1='0' x2='550' y2='52' class='grid'/>
<line x1='520' y1='0' x2='520' y2='52' class='moment'/>
<text x='134' y='14' class='note' text-anchor='end'>Tara today</text>
<rect x='170' y='3.5' width='35' height='13' rx='2' fill='#c8551b' stroke='#fff'/>
<text x='187.5' y='13.4' class='inside' text-anchor='middle'>7</text>
<rect x='205' y='3.5' width='195' height='13' rx='2' fill='#c8551b' stroke='#fff'/>
<text x='302.5' y='13.4' class='inside' text-anchor='middle'>39</text>
<text x='560' y='14' class='note' text-anchor='start'>46 = 7 + 39</text>
<text x='134' y='30' class='note' text-anchor='end'>Hana in 24 years</text>
<rect x='325' y='19.5' width='195' height='13' rx='2' fill='#1f6fb2' stroke='#fff'/>
<text x='422.5' y='29.4' class='inside' text-anchor='middle'>39</text>
<text x='560' y='30' class='note' text-anchor='start'>39</text>
<text x='134' y='46' class='note' text-anchor='end'>Tara in 24 years</text>
<rect x='170' y='40.5' width='350' height='3' fill='#c8551b'/>
<circle cx='520' cy='42' r='4' fill='#c8551b'/>
<text x='560' y='46' class='note' text-anchor='start'>70</text>
</g>
<text x='14' y='149.9' class='caption' text-anchor='end'>2.</text>
<text x='20' y='149.9' class='caption' text-anchor='start'>One year ago, Tara was three times as old as her niece is now.</text>
<g transform='translate(0 154.3)'>
<line x1='150' y1='0' x2='150' y2='36' class='grid'/>
<line x1='200' y1='0' x2='200' y2='36' class='grid'/>
<line x1='250' y1='0' x2='250' y2='36' class='grid'/>
<line x1='300' y1='0' x2='300' y2='36' class='grid'/>
<line x1='350' y1='0' x2='350' y2='36' class='grid'/>
<line x1='400' y1='0' x2='400' y2='36' class='today'/>
<line x1='450' y1='0' x2='450' y2='36' class='grid'/>
<line x1='500' y1='0' x2='500' y2='36' class='grid'/>
<line x1='550' y1='0' x2='550' y2='36' class='grid'/>
<line x1='395' y1='0' x2='395' y2='36' class='moment'/>
<text x='134' y='14' class='note' text-anchor='end'>Tara 1 year ago</text>
<rect x='170' y='3.5' width='75' height='13' rx='2' fill='#c8551b' stroke='#fff'/>
<text x='207.5' y='13.4' class='inside' text-anchor='middle'>15</text>
<rect x='245' y='3.5' width='75' height='13' rx='2' fill='#c8551b' stroke='#fff'/>
<text x='282.5' y='13.4' class='inside' text-anchor='middle'>15</text>
<rect x='320' y='3.5' width='75' height='13' rx='2' fill='#c8551b' stroke='#fff'/>
<text x='357.5' y='13.4' class='inside' text-anchor='middle'>15</text>
<text x='560' y='14' class='note' text-anchor='start'>45 = 3 × 15</text>
<text x='134' y='30' class='note' text-anchor='end'>Hana today</text>
<rect x='325' y='19.5' width='75' height='13' rx='2' fill='#1f6fb2' stroke='#fff'/>
<text x='362.5' y='29.4' class='inside' text-anchor='middle'>15</text>
<text x='560' y='30' class='note' text-anchor='start'>15</text>
</g>
</g>
</g>
<g transform='translate(0 239.2)'>
<text x='0' y='20' class='caption' text-anchor='start'><tspan font-weight='bold'>Equations.</tspan> Let H and T be the ages of Hana and Tara today.</text>
<g transform='translate(0 26)'>
<text x='20' y='13' class='caption' text-anchor='start'>Clue 1: “when” is in (70 − T) years</text>
<text x='318' y='13' class='note' text-anchor='end'></text>
<text x='328' y='13' class='math' text-anchor='start'><tspan fill='#c8551b' font-style='italic' font-weight='bold'>T</tspan> = (<tspan fill='#1f6fb2' font-style='italic' font-weight='bold'>H</tspan> + (70 − <tspan fill='#c8551b' font-style='italic' font-weight='bold'>T</tspan>)) + 7</text>
<rect x='14' y='18' width='668' height='16' fill='#f1f4f7'/>
<text x='20' y='30' class='caption' text-anchor='start'>Simplify</text>
<text x='318' y='30' class='note' text-anchor='end'>(1)</text>
<text x='328' y='30' class='math' text-anchor='start'><tspan fill='#c8551b' font-style='italic' font-weight='bold'>T</tspan> = <tspan fill='#1f6fb2' font-style='italic' font-weight='bold'>H</tspan> + 77 − <tspan fill='#c8551b' font-style='italic' font-weight='bold'>T</tspan></text>
</g>
<g transform='translate(0 63)'>
<rect x='14' y='1' width='668' height='16' fill='#f1f4f7'/>
<text x='20' y='13' class='caption' text-anchor='start'>Clue 2</text>
<text x='318' y='13' class='note' text-anchor='end'>(2)</text>
<text x='328' y='13' class='math' text-anchor='start'><tspan fill='#c8551b' font-style='italic' font-weight='bold'>T</tspan> − 1 = 3<tspan fill='#1f6fb2' font-style='italic' font-weight='bold'>H</tspan></text>
</g>
</g>
<g transform='translate(0 322.2)'>
<text x='0' y='20' class='caption' text-anchor='start'><tspan font-weight='bold'>Solution by substitution.</tspan> </text>
<g transform='translate(0 26)'>
<rect x='14' y='1' width='668' height='16' fill='#f1f4f7'/>
<text x='20' y='13' class='caption' text-anchor='start'>Solve (1) for H</text>
<text x='318' y='13' class='note' text-anchor='end'>(3)</text>
<text x='328' y='13' class='math' text-anchor='start'><tspan fill='#1f6fb2' font-style='italic' font-weight='bold'>H</tspan> = 2<tspan fill='#c8551b' font-style='italic' font-weight='bold'>T</tspan> − 77</text>
<text x='20' y='30' class='caption' text-anchor='start'>Put (3) in (2)</text>
<text x='318' y='30' class='note' text-anchor='end'></text>
<text x='328' y='30' class='math' text-anchor='start'><tspan fill='#c8551b' font-style='italic' font-weight='bold'>T</tspan> − 1 = 3(2<tspan fill='#c8551b' font-style='italic' font-weight='bold'>T</tspan> − 77)</text>
<rect x='14' y='35' width='668' height='16' fill='#f1f4f7'/>
<text x='20' y='47' class='caption' text-anchor='start'>Simplify</text>
<text x='318' y='47' class='note' text-anchor='end'>(4)</text>
<text x='328' y='47' class='math' text-anchor='start'><tspan fill='#c8551b' font-style='italic' font-weight='bold'>T</tspan> − 1 = 6<tspan fill='#c8551b' font-style='italic' font-weight='bold'>T</tspan> − 231</text>
<rect x='14' y='52' width='668' height='16' fill='#f1f4f7'/>
<text x='20' y='64' class='caption' text-anchor='start'>Solve (4) for T</text>
<text x='318' y='64' class='note' text-anchor='end'>(5)</text>
<text x='328' y='64' class='math' text-anchor='start'>5<tspan fill='#c8551b' font-style='italic' font-weight='bold'>T</tspan> = 230, so <tspan fill='#c8551b' font-style='italic' font-weight='bold'>T</tspan> = 46</text>
<rect x='14' y='69' width='668' height='16' fill='#f1f4f7'/>
<text x='20' y='81' class='caption' text-anchor='start'>Put T = 46 in (3)</text>
<text x='318' y='81' class='note' text-anchor='end'>(6)</text>
<text x='328' y='81' class='math' text-anchor='start'><tspan fill='#1f6fb2' font-style='italic' font-weight='bold'>H</tspan> = 2 × 46 − 77, so <tspan fill='#1f6fb2' font-style='italic' font-weight='bold'>H</tspan> = 15</text>
</g>
<line x1='0' y1='121' x2='682' y2='121' class='rule'/>
</g>
</g>
<text x='0' y='1087' class='note' text-anchor='start'>Made with --seed 4 --count 1 --level medium --ago 2</text>
<text x='682' y='1087' class='note' text-anchor='end'>Page 2 of 2</text>
</svg>
</svg>
