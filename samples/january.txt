# The January luncheon

table: Rose
  shape: round
  places: 8
  wheelchair spaces: 1, 5

table: Lily
  shape: round
  places: 6
  wheelchair spaces: 4

table: Window
  shape: long
  places: 8
  wheelchair spaces: 4, 5

noise: Kitchen door
  level: loud
  near: Rose places 3-4

noise: Coffee urn
  level: mild
  near: Rose places 5-6, Window places 1-2, Window place 8

guest: Ada Novak
  languages: English, Czech
  hearing: fair
  listens: left
  friends: Ruth Klein
  sits with: Emil Novak

guest: Emil Novak
  languages: Czech
  wheelchair: yes

guest: Ruth Klein
  languages: English, Yiddish
  friends: Dot Harris, Sam Levin

guest: Sam Levin
  languages: English, Yiddish, Russian
  hearing: poor

guest: Dot Harris
  languages: English
  listens: right only

guest: Walt Harris
  languages: English
  hearing: poor
  sits with: Dot Harris

guest: Mei Wong
  languages: Cantonese
  hearing: fair
  friends: Grace Lau

guest: Grace Lau
  languages: Cantonese, English

guest: Henry Lau
  languages: Cantonese, English
  hearing: fair
  listens: right
  sits with: Grace Lau

guest: Luz Ortega
  languages: Spanish
  wheelchair: yes
  friends: Inés Ruiz

guest: Inés Ruiz
  languages: Spanish, English

guest: José Marín
  languages: Spanish
  hearing: fair
  listens: left only

guest: Olga Petrova
  languages: Russian
  hearing: fair

guest: Ivan Sokol
  languages: Russian, Czech

guest: Pearl Jackson
  languages: English
  wheelchair: yes
  friends: Mabel Reed, Otis Green

guest: Mabel Reed
  languages: English
  hearing: fair

guest: Otis Green
  languages: English

guest: Frank Russo
  languages: English, Italian
  friends: Walt Harris

guest: Nora Byrne
  languages: English
  listens: left

guest: Selam Bekele
  languages: Amharic
