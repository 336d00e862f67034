fingerprint(each(Breed.all), block(each(0..9)))
    (lamb, 0) => "ccfd86bdc4bbf03e"
    (lamb, 1) => "40d67576ab69a701"
    (lamb, 2) => "4e6bc8e656c60400"
    (lamb, 3) => "64337f2c0c7b2b45"
    (lamb, 4) => "4355a4892ae76b0b"
    (lamb, 5) => "c2daf9f255f7251b"
    (lamb, 6) => "e99b5959933adb3b"
    (lamb, 7) => "ed2e9b86f4402353"
    (lamb, 8) => "786e94cd7c833c76"
    (ewe, 0) => "e4aeceb2679087d4"
    (ewe, 1) => "023ba1198552295a"
    (ewe, 2) => "70ee674ec322450b"
    (ewe, 3) => "224ba95390cff588"
    (ewe, 4) => "dda7a50d9ac61cec"
    (ewe, 5) => "cde2e2d2320defde"
    (ewe, 6) => "c4ec34ff6695242a"
    (ewe, 7) => "82548e2b4e4cdd8c"
    (ewe, 8) => "d57f5842ff563d20"
    (ram, 0) => "d7b486b91d017bf5"
    (ram, 1) => "57df8119583e5ad2"
    (ram, 2) => "5b80efcf4715cd29"
    (ram, 3) => "7e6b5af300bacea2"
    (ram, 4) => "012f4a32f29d6156"
    (ram, 5) => "5bfbabb975a95570"
    (ram, 6) => "d06adff152ef900f"
    (ram, 7) => "c63924a56abc3826"
    (ram, 8) => "965cc6663187ad9b"
