# The villages are real, but the bearings, distances and beds are only a sample. Don't walk by them.
trail Camino Francés: Roncesvalles to Pamplona

place Roncesvalles
  beds
  walk 1900 m, bearing 215 to 200, down 45 m, on the beech wood path
    landmark 300 m, left, the Pilgrims' Cross
junction the edge of the wood
  side 210
  walk 900 m, bearing 130 to 190, down 10 m, on the N-135
place Burguete
  beds
  side 185
  walk 1400 m, bearing 275 to 240, up 10 m, down 15 m, on the farm track
    landmark 150 m, here, the footbridge over the Urrobi
junction
  side 330
  walk 2200 m, bearing 235 to 220, up 45 m, down 65 m, on the farm track
place Espinal
  beds
  side 130
  walk 1800 m, bearing 225 to 250, up 90 m, down 35 m, on the stony path
    landmark 200 m, right, a fountain
junction Alto de Mezkiritz
  side 285
  walk 3100 m, bearing 245 to 255, up 20 m, down 160 m, on the stony path
place Bizkarreta
  beds
  walk 1900 m, bearing 260 to 270, up 10 m, down 50 m, on the paved path
place Lintzoain
  walk 4500 m, bearing 340 to 225, up 170 m, down 110 m, on the ridge track
    landmark 2600 m, left, Roland's Footsteps
junction Alto de Erro
  walk 3700 m, bearing 230 to 265, up 15 m, down 290 m, on the ridge track
    landmark 900 m, right, the ruined inn
place Zubiri
  beds
  walk 5500 m, bearing 185 to 220, up 80 m, down 110 m, on the river path
    landmark 1200 m, right, the magnesite works
place Larrasoaña
  beds
  walk 3800 m, bearing 210 to 225, up 50 m, down 70 m, on the river path
place Zuriain
  beds
  walk 3200 m, bearing 170 to 205, up 30 m, down 40 m, on the river path
junction the picnic ground
  walk 3900 m, bearing 245 to 260, up 90 m, down 120 m, on the hillside path
place Trinidad de Arre
  beds
  walk 3300 m, bearing 185 to 230, down 15 m, on Calle Mayor
junction Puente de la Magdalena
  walk 1000 m, bearing 240 to 200, up 35 m, on the rampart road
    landmark 600 m, here, the Portal de Francia
place Pamplona
  beds

alternative Erro road
from Lintzoain
  walk 2600 m, bearing 195 to 240, down 60 m, on the N-135
place Erro
  walk 8400 m, bearing 300 to 200, up 130 m, down 285 m, on the N-135
to Zubiri

alternative Zabaldika church
from the picnic ground
  walk 350 m, bearing 310 to 330, up 40 m, on the church lane
place Zabaldika
  beds
  walk 350 m, bearing 150 to 130, down 40 m, on the church lane
to the picnic ground

alternative Arga riverside
from the picnic ground
  walk 3300 m, bearing 195 to 215, down 25 m, on the riverside walk
place Huarte
  beds
  walk 4600 m, bearing 280 to 265, down 20 m, on the riverside walk
    landmark 2100 m, right, the mill of San Andrés
to Puente de la Magdalena

alternative Monte Miravalles
from Zuriain
  walk 8100 m, bearing 250 to 220, up 330 m, down 370 m, on the forest track
to Trinidad de Arre
