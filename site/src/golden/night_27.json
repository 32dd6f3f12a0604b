{"seed":36,"cash":1450635,"fame":84,"troupe":{"levels":[[0,0,2,2,1,0,0],[0,0,0,0,3,1,0],[1,0,1,0,1,2,0],[0,0,3,0,0,0,2],[2,2,0,0,0,0,0],[0,3,0,1,0,1,0]]},"owned":["trunk","clubs","teeterboard","wire","ring","cannon"],"bill":{"acts":["wire","passing","pies","pyramid","sleeper","cannon","tug","plates","hoop","lift","teeterboard","ring"],"price":1570},"tours":[{"region":"fens","troupe":{"levels":[[0,0,1,2,1,0,0],[0,0,0,0,2,1,0],[1,0,0,0,0,2,0],[0,0,2,0,0,0,1],[2,1,0,0,0,0,0],[0,2,0,1,0,1,0]]},"bill":{"acts":["cartwheels","passing","barbell","pies","pyramid","rabbit","rope","hats","tug","plates","hoop","lift"],"price":500},"evenings":[{"turnout":70,"taste":"juggling","fame":0,"absent":["bruno"],"strains":[4,4,4,4,4,4]},{"turnout":90,"taste":"juggling","fame":1,"absent":[],"strains":[12,4,14,10,12,12]},{"turnout":50,"taste":"juggling","fame":4,"absent":["mabel"],"strains":[16,14,24,18,20,18]},{"turnout":110,"taste":"juggling","fame":5,"absent":["bruno","pip"],"strains":[4,22,34,24,28,26]},{"turnout":50,"taste":"juggling","fame":5,"absent":["kofi"],"strains":[12,4,4,30,36,32]},{"turnout":180,"taste":"juggling","fame":5,"absent":["pip","suki"],"strains":[16,16,14,38,4,36]}]},{"region":"coast","troupe":{"levels":[[0,0,1,2,1,0,0],[0,0,0,0,2,1,0],[1,0,1,0,0,2,0],[0,0,2,0,0,0,1],[2,2,0,0,0,0,0],[0,2,0,1,0,1,0]]},"bill":{"acts":["cartwheels","passing","pies","pyramid","rabbit","rope","hats","tug","plates","hoop","lift","teeterboard"],"price":800},"evenings":[{"turnout":90,"taste":"clowning","fame":8,"absent":[],"strains":[4,4,4,4,4,4]},{"turnout":110,"taste":"clowning","fame":11,"absent":[],"strains":[8,14,14,12,18,8]},{"turnout":50,"taste":"clowning","fame":15,"absent":["pip"],"strains":[12,22,24,20,28,18]},{"turnout":130,"taste":"clowning","fame":15,"absent":[],"strains":[16,34,4,28,38,30]},{"turnout":50,"taste":"clowning","fame":20,"absent":["kofi"],"strains":[20,42,14,36,48,40]},{"turnout":200,"taste":"clowning","fame":18,"absent":["bruno"],"strains":[24,48,24,44,4,48]}]},{"region":"hills","troupe":{"levels":[[0,0,2,2,1,0,0],[0,0,0,0,2,1,0],[1,0,1,0,0,2,0],[0,0,3,0,0,0,2],[2,2,0,0,0,0,0],[0,2,0,1,0,1,0]]},"bill":{"acts":["wire","passing","pies","pyramid","sleeper","rope","hats","tug","plates","hoop","lift","teeterboard"],"price":1100},"evenings":[{"turnout":100,"taste":"tumbling","fame":23,"absent":["odile"],"strains":[4,4,4,4,4,4]},{"turnout":60,"taste":"tumbling","fame":25,"absent":["mabel"],"strains":[12,14,16,4,16,6]},{"turnout":150,"taste":"tumbling","fame":25,"absent":["pip"],"strains":[4,20,26,10,24,18]},{"turnout":50,"taste":"tumbling","fame":31,"absent":[],"strains":[12,32,4,20,32,28]},{"turnout":100,"taste":"tumbling","fame":33,"absent":["suki"],"strains":[20,40,14,30,40,36]},{"turnout":210,"taste":"tumbling","fame":37,"absent":["kofi","bruno"],"strains":[28,48,24,40,50,4]}]},{"region":"lakes","troupe":{"levels":[[0,0,2,2,1,0,0],[0,0,0,0,3,1,0],[1,0,1,0,0,2,0],[0,0,3,0,0,0,2],[2,2,0,0,0,0,0],[0,2,0,1,0,1,0]]},"bill":{"acts":["wire","passing","pies","pyramid","sleeper","hats","tug","plates","hoop","lift","teeterboard","ring"],"price":1600},"evenings":[{"turnout":110,"taste":"aerial","fame":44,"absent":[],"strains":[4,4,4,4,4,4]},{"turnout":140,"taste":"aerial","fame":49,"absent":["mabel"],"strains":[12,16,14,16,18,6]},{"turnout":50,"taste":"aerial","fame":53,"absent":[],"strains":[4,22,24,22,26,16]},{"turnout":150,"taste":"aerial","fame":55,"absent":[],"strains":[12,32,34,34,34,26]},{"turnout":60,"taste":"aerial","fame":63,"absent":["mabel","pip"],"strains":[20,42,44,46,42,36]},{"turnout":220,"taste":"aerial","fame":62,"absent":["odile"],"strains":[4,50,4,52,52,48]}]},{"region":"capital","troupe":{"levels":[[0,0,2,2,1,0,0],[0,0,0,0,3,1,0],[1,0,1,0,1,2,0],[0,0,3,0,0,0,2],[2,2,0,0,0,0,0],[0,3,0,1,0,1,0]]},"bill":{"acts":["wire","passing","pies","pyramid","sleeper","cannon","tug","plates","hoop","lift","teeterboard","ring"],"price":1570},"evenings":[{"turnout":120,"taste":"strength","fame":71,"absent":[],"strains":[4,4,4,4,4,4]},{"turnout":60,"taste":"strength","fame":80,"absent":[],"strains":[12,18,14,16,10,14]}]}],"strains":[20,30,24,28,16,26],"absences":[{"who":"suki","reason":"cold"}],"pupils":[]}
