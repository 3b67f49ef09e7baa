{
  "deps/extra/data_table/data_table.Say.table_ascending: {column}, ascending": "{column}، تصاعديًا",
  "deps/extra/data_table/data_table.Say.table_blank: (blank)": "(فارغ)",
  "deps/extra/data_table/data_table.Say.table_clear_filters: Clear filters": "امسح التصفية",
  "deps/extra/data_table/data_table.Say.table_clear_selection: Clear selection": "ألغِ التحديد",
  "deps/extra/data_table/data_table.Say.table_columns: Columns": "الأعمدة",
  "deps/extra/data_table/data_table.Say.table_descending: {column}, descending": "{column}، تنازليًا",
  "deps/extra/data_table/data_table.Say.table_filter: Filter by {column}": "تصفية حسب {column}",
  "deps/extra/data_table/data_table.Say.table_filter_in_use: Filter by {column} ({count, number})": "تصفية حسب {column} ({count, number})",
  "deps/extra/data_table/data_table.Say.table_loading: Loading…": "جارٍ التحميل…",
  "deps/extra/data_table/data_table.Say.table_no: No": "لا",
  "deps/extra/data_table/data_table.Say.table_no_matches: No results": "لا نتائج",
  "deps/extra/data_table/data_table.Say.table_no_matches_hint: Try other words, or fewer filters.": "جرّب كلمات أخرى، أو شروط تصفية أقل.",
  "deps/extra/data_table/data_table.Say.table_no_rows: Nothing here yet": "لا شيء هنا بعد",
  "deps/extra/data_table/data_table.Say.table_number: {n, number}": "{n, number}",
  "deps/extra/data_table/data_table.Say.table_page_size: Rows per page": "عدد الصفوف في الصفحة",
  "deps/extra/data_table/data_table.Say.table_reset: Reset": "إعادة الضبط",
  "deps/extra/data_table/data_table.Say.table_resize: Resize {column}": "تغيير عرض {column}",
  "deps/extra/data_table/data_table.Say.table_search: Search": "بحث",
  "deps/extra/data_table/data_table.Say.table_select_all: Select all {total, number}": "حدّد الكل ({total, number})",
  "deps/extra/data_table/data_table.Say.table_select_page: Select all rows shown": "حدّد كل الصفوف المعروضة",
  "deps/extra/data_table/data_table.Say.table_select_row: Select {row}": "حدّد {row}",
  "deps/extra/data_table/data_table.Say.table_selected: {count, number} of {total, number} selected": "المحدَّد: {count, number} من {total, number}",
  "deps/extra/data_table/data_table.Say.table_showing: {first, number}–{last, number} of {total, number}": "{first, number}–{last, number} من {total, number}",
  "deps/extra/data_table/data_table.Say.table_sort: Sort by": "ترتيب حسب",
  "deps/extra/data_table/data_table.Say.table_sort_rank: {column}, sort {rank, number}": "{column}، الترتيب {rank, number}",
  "deps/extra/data_table/data_table.Say.table_unsorted: Default order": "الترتيب الأصلي",
  "deps/extra/data_table/data_table.Say.table_yes: Yes": "نعم",
  "document: Which Leaf Joins Which": "أي ورقة تتصل بأي ورقة",
  "site/src/app.Say.desk: Desk": "المكتب",
  "site/src/app.Say.drill: Drill": "التدريب",
  "site/src/app.Say.guide: Guide": "الدليل",
  "site/src/app.Say.name: Which Leaf Joins Which": "أي ورقة تتصل بأي ورقة",
  "site/src/app.Say.sections: Sections": "الأقسام",
  "site/src/app.Say.unread: Your saved progress couldn't be read, so a new drill has begun.": "تعذّرت قراءة تقدمك المحفوظ، فبدأ تدريب جديد.",
  "site/src/app.Say.workbench: Workbench": "طاولة العمل",
  "site/src/drawing/bundle.Say.caption: {side, select, recto {Recto} other {Verso}} · scan {scan}": "{side, select, recto {وجه} other {ظهر}} · الصورة {scan}",
  "site/src/drawing/bundle.Say.picture: A quire of leaves {first} to {last}": "كراسة من الورقة {first} إلى الورقة {last}",
  "site/src/drawing/chart_view.Say.leaf: Leaf {leaf}": "الورقة {leaf}",
  "site/src/drawing/chart_view.Say.lost: Lost leaf": "ورقة مفقودة",
  "site/src/drawing/chart_view.Say.stub: Stub": "عقب ورقة",
  "site/src/screens/asking.Say.next: Continue": "متابعة",
  "site/src/screens/asking.Say.page_practice: Extra practice: pages and leaves": "تدريب إضافي: الصفحات والأوراق",
  "site/src/screens/asking.Say.position: Question {number} of {count}": "السؤال {number} من {count}",
  "site/src/screens/asking.Say.side_practice: Extra practice: left and right": "تدريب إضافي: اليمين واليسار",
  "site/src/screens/book_form.Say.about_addition: A leaf was added after its fourth, or with <code>8+0</code>, before its first.": "أُضيفت ورقة بعد ورقتها الرابعة، أو قبل الأولى إذا كتبت <code>8+0</code>.",
  "site/src/screens/book_form.Say.about_both: Changes combine, and always count the leaves as bound.": "يمكن جمع التغييرات، وتُعدّ الأوراق فيها دائمًا كما جُلّدت.",
  "site/src/screens/book_form.Say.about_copies: Twelve such quires. This always comes last.": "اثنتا عشرة كراسة مثلها. يأتي هذا دائمًا في الآخر.",
  "site/src/screens/book_form.Say.about_loss: It has lost its third leaf.": "فقدت ورقتها الثالثة.",
  "site/src/screens/book_form.Say.about_size: A quire that was bound with eight leaves.": "كراسة جُلّدت بثماني أوراق.",
  "site/src/screens/book_form.Say.after: After the pages": "بعد الصفحات",
  "site/src/screens/book_form.Say.bad_after: The scans after the pages must be a number from 0 to 20.": "عدد الصور بعد الصفحات يجب أن يكون من 0 إلى 20.",
  "site/src/screens/book_form.Say.bad_before: The scans before the pages must be a number from 0 to 20.": "عدد الصور قبل الصفحات يجب أن يكون من 0 إلى 20.",
  "site/src/screens/book_form.Say.bad_size: A quire is bound with an even number of leaves, from 2 to 16.": "تُجلَّد الكراسة بعدد زوجي من الأوراق، من 2 إلى 16.",
  "site/src/screens/book_form.Say.before: Before the pages": "قبل الصفحات",
  "site/src/screens/book_form.Say.covers: Scans of covers and flyleaves": "صور الغلاف وأوراق الوقاية",
  "site/src/screens/book_form.Say.entry: Entry {number}, <code>{text}</code>, can't be used.": "البند {number}، <code>{text}</code>، غير مقبول.",
  "site/src/screens/book_form.Say.example: For example, <code>10x2, 8-3</code> is two quires of ten leaves, and then one of eight that has lost its third.": "مثلًا، <code>10x2, 8-3</code> كراستان من عشر أوراق، ثم كراسة من ثماني أوراق فقدت الثالثة.",
  "site/src/screens/book_form.Say.how: How to write the quires": "كيف تُكتب الكراسات",
  "site/src/screens/book_form.Say.intro: Describe a real book to list its scans and check your files. Nothing here is scored.": "صِف كتابًا حقيقيًا لتحصل على قائمة صوره وتراجع ملفاتك. لا درجات هنا.",
  "site/src/screens/book_form.Say.kept: The last good book is still shown.": "ما زال آخر كتاب صحيح معروضًا.",
  "site/src/screens/book_form.Say.lost_twice: It loses the same leaf twice.": "فيه فقدُ الورقة نفسها مرتين.",
  "site/src/screens/book_form.Say.missing_comma: It has a space between two digits, so a comma may be missing.": "فيه مسافة بين رقمين، فلعل فاصلة ناقصة.",
  "site/src/screens/book_form.Say.no_copies: The number of such quires must be at least 1.": "عدد الكراسات المماثلة يجب ألا يقل عن 1.",
  "site/src/screens/book_form.Say.no_leaf_to_follow: It adds a leaf after one that it wasn't bound with.": "فيه إضافة ورقة بعد ورقة لم تُجلَّد بها الكراسة.",
  "site/src/screens/book_form.Say.no_leaf_to_lose: It loses a leaf that it wasn't bound with. Leaves are counted from 1.": "فيه فقدُ ورقة لم تُجلَّد بها الكراسة. تُعدّ الأوراق بدءًا من 1.",
  "site/src/screens/book_form.Say.no_quires: Give at least one quire.": "اكتب كراسة واحدة على الأقل.",
  "site/src/screens/book_form.Say.nothing_left: A quire must keep one of its original leaves.": "يجب أن تبقى في الكراسة ورقة من أوراقها الأصلية.",
  "site/src/screens/book_form.Say.quires: Quires": "الكراسات",
  "site/src/screens/book_form.Say.regular_example: For example, <code>10x2, 8</code> is two quires of ten leaves, and then one of eight.": "مثلًا، <code>10x2, 8</code> كراستان من عشر أوراق، ثم كراسة من ثماني أوراق.",
  "site/src/screens/book_form.Say.separators: Put a comma or a line break between them. A space between two digits is refused, and other spaces don't matter. Arabic digits and commas work too.": "افصل بينها بفاصلة أو بسطر جديد. تُرفض المسافة بين رقمين، ولا أثر لغيرها من المسافات. وتُقبل الأرقام والفواصل العربية أيضًا.",
  "site/src/screens/book_form.Say.show: Show the book": "اعرض الكتاب",
  "site/src/screens/book_form.Say.title: The book on your desk": "الكتاب الذي على مكتبك",
  "site/src/screens/book_form.Say.too_many_leaves: It would take the book past 999 leaves.": "يتجاوز الكتاب به 999 ورقة.",
  "site/src/screens/book_form.Say.too_many_sheets: A quire has at most eight sheets, and each added leaf counts as another.": "لا تزيد الكراسة على ثمانية أفرخ، وكل ورقة مضافة تُحسب فرخًا.",
  "site/src/screens/book_form.Say.unlocking: Lost and added leaves unlock once you're secure on regular quires. In the drill, get three in a row of each kind.": "تُتاح الأوراق المفقودة والمضافة بعد أن تتقن الكراسات المنتظمة. أصِب في التدريب ثلاث مرات متتالية في كل نوع.",
  "site/src/screens/book_form.Say.unread: Your saved book couldn't be read. Please enter it again.": "تعذّرت قراءة كتابك المحفوظ. أدخِله من جديد.",
  "site/src/screens/book_form.Say.unreadable: Write the number of leaves, then any changes, and last how many such quires there are.": "اكتب عدد الأوراق، ثم التغييرات إن وُجدت، وأخيرًا عدد الكراسات المماثلة.",
  "site/src/screens/catalog.Say.accounts: A Monastery's Grain Accounts": "حسابات غلال الدير",
  "site/src/screens/catalog.Say.added: Leaf {leaf} was added later.": "أُضيفت الورقة {leaf} لاحقًا.",
  "site/src/screens/catalog.Say.arabic: MS {number} · Arabic, read from right to left": "مخطوط {number} · عربي، يُقرأ من اليمين إلى اليسار",
  "site/src/screens/catalog.Say.astrolabe: On the Use of the Astrolabe": "رسالة في العمل بالأسطرلاب",
  "site/src/screens/catalog.Say.coptic: MS {number} · Coptic, read from left to right": "مخطوط {number} · قبطي، يُقرأ من اليسار إلى اليمين",
  "site/src/screens/catalog.Say.extent: Leaves {first} to {last}": "الأوراق من {first} إلى {last}",
  "site/src/screens/catalog.Say.herbal: A Herbal of the Delta": "كتاب في أعشاب الدلتا",
  "site/src/screens/catalog.Say.lost: A leaf was lost between leaves {before} and {after}.": "فُقدت ورقة بين الورقتين {before} و{after}.",
  "site/src/screens/catalog.Say.nilometer: Readings of the Nilometer": "قراءات مقياس النيل",
  "site/src/screens/catalog.Say.optics: A Treatise on Light and Shadow": "مقالة في الضوء والظل",
  "site/src/screens/catalog.Say.psalter: A Psalter from the Fayyum": "مزامير من الفيوم",
  "site/src/screens/catalog.Say.quire: Quire {number} of {count}": "الكراسة {number} من {count}",
  "site/src/screens/catalog.Say.remedies: A Book of Remedies for the Eye": "كتاب في أدوية العين",
  "site/src/screens/catalog.Say.sayings: Sayings of the Desert Elders": "أقوال شيوخ البرية",
  "site/src/screens/catalog.Say.tales: Tales of the Red Sea Pilots": "حكايات ربابنة البحر الأحمر",
  "site/src/screens/controls.Say.direction: Reading direction": "اتجاه القراءة",
  "site/src/screens/explanation.Say.book_gap: Every page is here. The text jumps after {page} because the book itself has lost a leaf, so there's nothing to shoot again.": "كل الصفحات موجودة. ينقطع النص بعد {page} لأن الكتاب نفسه فقد ورقة، فلا شيء يُعاد تصويره.",
  "site/src/screens/explanation.Say.both_missing: So both sides of leaf {other} stayed in the box too.": "لذلك بقي وجه الورقة {other} وظهرها في الصندوق أيضًا.",
  "site/src/screens/explanation.Say.both_slips: That mixes up pages and leaves, and opens from the wrong side": "هذا خلط بين الصفحات والأوراق، وفتح من الجهة الخطأ",
  "site/src/screens/explanation.Say.camera_missed: That camera was over {page}.": "كانت تلك الكاميرا فوق {page}.",
  "site/src/screens/explanation.Say.change_slip: That overlooks what happened to this quire": "هذا يُغفل ما حدث لهذه الكراسة",
  "site/src/screens/explanation.Say.count_places: Count in from both ends, and let a lost leaf or a stub keep its place.": "عُدّ من الطرفين نحو الوسط، واحسب مكان الورقة المفقودة أو العقب.",
  "site/src/screens/explanation.Say.faced_before: Page {page} lay against {other}, until a leaf was put in between them.": "كانت الصفحة {page} تلاصق {other}، حتى أُدخلت ورقة بينهما.",
  "site/src/screens/explanation.Say.faced_lost: Page {page} lay against the leaf that's been lost. The numbers were penciled later, so they show no gap.": "كانت الصفحة {page} تلاصق الورقة التي فُقدت. وقد رُقّمت الأوراق بعد ذلك، فلا تظهر فجوة في الأرقام.",
  "site/src/screens/explanation.Say.faces: The back of one leaf faces the front of the next, so {verso} faces {recto}.": "ظهر الورقة يقابل وجه الورقة التالية، فالصفحة {verso} تقابل {recto}.",
  "site/src/screens/explanation.Say.hands: {recto_hand, select, left {This book is read from right to left, so the recto is on the left and the verso on the right.} other {This book is read from left to right, so the verso is on the left and the recto on the right.}}": "{recto_hand, select, left {هذا الكتاب يُقرأ من اليمين إلى اليسار، فالوجه على اليسار والظهر على اليمين.} other {هذا الكتاب يُقرأ من اليسار إلى اليمين، فالظهر على اليسار والوجه على اليمين.}}",
  "site/src/screens/explanation.Say.inserted: Leaf {leaf} was added by itself, and only a stub holds it across the fold.": "أُضيفت الورقة {leaf} وحدها، ولا يمسكها وراء الطية إلا عقب.",
  "site/src/screens/explanation.Say.joined: Leaves {leaf} and {other} are the two halves of one sheet.": "الورقتان {leaf} و{other} هما نصفا فرخ واحد.",
  "site/src/screens/explanation.Say.miss: Not quite": "ليست هذه الإجابة",
  "site/src/screens/explanation.Say.outer_sheet: The first and last leaves of a regular quire make its outer sheet.": "الورقتان الأولى والأخيرة في الكراسة المنتظمة تكوّنان فرخها الخارجي.",
  "site/src/screens/explanation.Say.pages_slip: That mixes up pages and leaves": "هذا خلط بين الصفحات والأوراق",
  "site/src/screens/explanation.Say.recto_gap: Two unnumbered versos come in a row, so the recto between them is missing: {page}.": "توالى ظهران بلا رقم، فالوجه الذي بينهما ناقص: {page}.",
  "site/src/screens/explanation.Say.right: Correct": "إجابة صحيحة",
  "site/src/screens/explanation.Say.scan_is: Scan {scan} is page {page}.": "الصورة {scan} هي الصفحة {page}.",
  "site/src/screens/explanation.Say.scans_face: Those are scans {first} and {second}.": "وهما الصورتان {first} و{second}.",
  "site/src/screens/explanation.Say.side_slip: That opens the book from the wrong side": "هذا فتح للكتاب من الجهة الخطأ",
  "site/src/screens/explanation.Say.sum: In a regular quire, every pair has the same sum: {leaf} + {other} = {first} + {last}.": "في الكراسة المنتظمة يتساوى مجموع كل ورقتين متصلتين: {leaf} + {other} = {first} + {last}.",
  "site/src/screens/explanation.Say.two_pages: Leaf {leaf} has two pages, {recto} and {verso}, which are back to back.": "للورقة {leaf} صفحتان، إحداهما خلف الأخرى: {recto}، ثم {verso}.",
  "site/src/screens/explanation.Say.two_scans: Each leaf takes two scans, so leaf {leaf} has scans {first} and {second}.": "لكل ورقة صورتان، فللورقة {leaf} الصورتان {first} و{second}.",
  "site/src/screens/explanation.Say.verso_gap: Two numbered rectos come in a row, so the verso between them is missing: {page}.": "توالى وجهان مرقّمان، فالظهر الذي بينهما ناقص: {page}.",
  "site/src/screens/explanation.Say.widowed: Leaf {leaf} stands alone, because the other half of its sheet was lost.": "الورقة {leaf} مفردة، لأن النصف الآخر من فرخها فُقد.",
  "site/src/screens/finder.Say.added: Leaf {leaf} stands alone, because it was added.": "الورقة {leaf} مفردة، لأنها مضافة.",
  "site/src/screens/finder.Say.cover: Scan {scan} is a cover or flyleaf, and is in no quire.": "الصورة {scan} غلاف أو ورقة وقاية، وليست في أي كراسة.",
  "site/src/screens/finder.Say.faces: It faces {page}, which is scan {scan}, in quire {quire}.": "تقابل {page}، وهي الصورة {scan}، في الكراسة {quire}.",
  "site/src/screens/finder.Say.faces_nothing: It faces no page of the book.": "لا تقابل أي صفحة من الكتاب.",
  "site/src/screens/finder.Say.find: Page or scan": "صفحة أو صورة",
  "site/src/screens/finder.Say.hint: Pick a row of the list, or type a page such as 3v, or a scan's number.": "اختر صفًا من القائمة، أو اكتب صفحة مثل 3ظ، أو رقم صورة.",
  "site/src/screens/finder.Say.joined: Leaf {leaf} joins leaf {other}.": "الورقة {leaf} تتصل بالورقة {other}.",
  "site/src/screens/finder.Say.no_such: This book has no such page or scan.": "ليس في هذا الكتاب صفحة أو صورة بهذا الرقم.",
  "site/src/screens/finder.Say.partner_lost: Leaf {leaf} stands alone, because its partner is lost.": "الورقة {leaf} مفردة، لأن قرينتها فُقدت.",
  "site/src/screens/finder.Say.place: Page {page} is scan {scan}, on the {hand, select, left {left} other {right}}, in quire {quire}.": "الصفحة {page} هي الصورة {scan}، على {hand, select, left {اليسار} other {اليمين}}، في الكراسة {quire}.",
  "site/src/screens/guide.Say.about_addition: This quire is whole, and leaf 3 was added to it later. It joins no leaf. A <b>stub</b> holds it across the fold, and shows between 7v and 8r. A stub gets no number or scan, so those pages are scans 14 and 15.": "هذه الكراسة كاملة، وقد أُضيفت إليها الورقة 3 لاحقًا. وهي لا تتصل بأي ورقة، بل يمسكها وراء الطية <b>عقب</b> يبرز بين 7ظ وبين 8و. وليس للعقب رقم ولا صورة، فهاتان الصفحتان هما الصورتان 14 و15.",
  "site/src/screens/guide.Say.about_directions: A Coptic book opens from the other side, so its rectos are on the right. Switch the direction, and watch: the picture turns around, but leaf 2 still joins leaf 7.": "الكتاب القبطي يُفتح من الجهة الأخرى، فوجوه أوراقه على اليمين. بدّل الاتجاه وانظر: ينقلب الرسم، وتظل الورقة 2 متصلة بالورقة 7.",
  "site/src/screens/guide.Say.about_loss: This quire has lost its third leaf. The surviving leaves are numbered without gaps. Leaf 5 shared the lost leaf's sheet, so it stands alone. The text breaks at the loss, between 2v and 3r, though no scan is missing: those are scans 4 and 5.": "فقدت هذه الكراسة ورقتها الثالثة. تُرقَّم الأوراق الباقية بلا فجوات. كانت الورقة 5 تشترك في فرخ واحد مع الورقة المفقودة، فبقيت مفردة. ينقطع النص عند موضع الفقد، بين 2ظ وبين 3و، مع أنه لا تنقص أي صورة: فهما الصورتان 4 و5.",
  "site/src/screens/guide.Say.about_openings: Turn leaf 3, and its back comes to lie beside the front of leaf 4. So 3v <b>faces</b> 4r. In an Arabic book like this one, the recto is always on the left.": "اقلب الورقة 3، فيصير ظهرها بجوار وجه الورقة 4. إذن 3ظ <b>تقابل</b> 4و. وفي كتاب عربي كهذا يكون الوجه دائمًا على اليسار.",
  "site/src/screens/guide.Say.about_quires: Fold a few sheets, tuck one inside another, and you have a <b>quire</b>. Once you know how they nest, you can tell which leaves are joined, which pages face each other, and when a scan is missing.": "اطوِ بضعة أفرخ وضع بعضها داخل بعض، تحصل على <b>كراسة</b>. ومتى عرفت كيف تتداخل، عرفت أي الأوراق متصلة، وأي الصفحات متقابلة، ومتى تنقص صورة.",
  "site/src/screens/guide.Say.about_sheets: Each half of a <b>sheet</b> is a <b>leaf</b>. The first leaf joins the last, the second joins the second to last, and so on to the middle. So if leaf 2 comes loose, leaf 7 goes with it.": "كل نصف من <b>الفرخ</b> هو <b>ورقة</b>. تتصل الورقة الأولى بالأخيرة، والثانية بما قبل الأخيرة، وهكذا حتى الوسط. فإذا انفصلت الورقة 2 انفصلت معها الورقة 7.",
  "site/src/screens/guide.Say.about_sides: The side that's read first is the <b>recto</b>, and its back is the <b>verso</b>. Leaf 3 has pages 3r and 3v. Each <b>page</b> gets a scan, so those are scans 5 and 6.": "الجانب الذي يُقرأ أولًا هو <b>الوجه</b> (و)، وخلفه <b>الظهر</b> (ظ). فللورقة 3 صفحتان: 3و، ثم 3ظ. ولكل <b>صفحة</b> صورة، فهما الصورتان 5 و6.",
  "site/src/screens/guide.Say.addition: A leaf can be added": "قد تُضاف ورقة",
  "site/src/screens/guide.Say.back: Back": "السابق",
  "site/src/screens/guide.Say.count: {sheets} sheets make {leaves} leaves and {pages} pages.": "{sheets} أفرخ فيها {leaves} أوراق و{pages} صفحة.",
  "site/src/screens/guide.Say.count_now: It now has {leaves} leaves and {pages} pages.": "فيها الآن {leaves} أوراق و{pages} صفحة.",
  "site/src/screens/guide.Say.directions: Direction changes only the view": "الاتجاه يغيّر المنظر فقط",
  "site/src/screens/guide.Say.loss: A leaf can be lost": "قد تُفقد ورقة",
  "site/src/screens/guide.Say.next: Next": "التالي",
  "site/src/screens/guide.Say.openings: Facing pages are on different leaves": "الصفحتان المتقابلتان من ورقتين مختلفتين",
  "site/src/screens/guide.Say.quires: A book is made of folded sheets": "الكتاب أفرخ مطوية",
  "site/src/screens/guide.Say.sheets: One sheet makes two leaves": "الفرخ الواحد ورقتان",
  "site/src/screens/guide.Say.sides: One leaf makes two pages": "الورقة الواحدة صفحتان",
  "site/src/screens/guide.Say.skip: Skip to the drill": "انتقل إلى التدريب",
  "site/src/screens/guide.Say.start: Start the drill": "ابدأ التدريب",
  "site/src/screens/guide.Say.step: Step {number} of {count}": "الخطوة {number} من {count}",
  "site/src/screens/progress.Say.confirm: Start over?": "هل تبدأ من جديد؟",
  "site/src/screens/progress.Say.consequence: This erases the progress that's saved in this browser, and the book on Desk.": "سيُمحى التقدم المحفوظ في هذا المتصفح، والكتاب الذي في المكتب.",
  "site/src/screens/progress.Say.erase: Erase it": "امحُه",
  "site/src/screens/progress.Say.facing: Facing pages": "الصفحات المتقابلة",
  "site/src/screens/progress.Say.gaps: Missing scans": "الصور الناقصة",
  "site/src/screens/progress.Say.joins: Joined leaves": "الأوراق المتصلة",
  "site/src/screens/progress.Say.keep: Keep it": "احتفظ به",
  "site/src/screens/progress.Say.mastered: Regular and irregular quires are both secure. Well done.": "أتقنت الكراسات المنتظمة وغير المنتظمة. أحسنت.",
  "site/src/screens/progress.Say.run: {count} of {goal} in a row": "{count} من {goal} على التوالي",
  "site/src/screens/progress.Say.start_over: Start over": "ابدأ من جديد",
  "site/src/screens/progress.Say.totals: {right} of {count} correct so far": "الصحيح حتى الآن: {right} من {count}",
  "site/src/screens/progress.Say.toward_irregular: Regular quires are secure. Now get three in a row of each kind on irregular ones.": "أتقنت الكراسات المنتظمة. أصِب الآن ثلاث مرات متتالية في كل نوع في غير المنتظمة.",
  "site/src/screens/progress.Say.toward_regular: Get three in a row of each kind to unlock lost and added leaves.": "أصِب ثلاث مرات متتالية في كل نوع لتصل إلى الأوراق المفقودة والمضافة.",
  "site/src/screens/progress.Say.unlocked: Regular quires are secure. Your next manuscript will have an irregular one.": "أتقنت الكراسات المنتظمة. في مخطوطك التالي كراسة غير منتظمة.",
  "site/src/screens/prompts.Say.about_camera: The book lay open between leaves {before} and {after}, with a camera over each page.": "كان الكتاب مفتوحًا بين الورقتين {before} و{after}، وفوق كل صفحة كاميرا.",
  "site/src/screens/prompts.Say.about_join: Count in from both ends of the quire.": "عُدّ من طرفي الكراسة نحو الوسط.",
  "site/src/screens/prompts.Say.about_loose_sheet: The whole sheet that carries it had come loose, and was left in the box.": "انفصل الفرخ الذي يحملها كله، وبقي في الصندوق.",
  "site/src/screens/prompts.Say.about_offset: Its ink left a mark on the page that it first lay against.": "ترك حبرها أثرًا على الصفحة التي كانت تلاصقها في الأصل.",
  "site/src/screens/prompts.Say.about_opening: Pick the way that the book lies open in front of you.": "اختر شكل الكتاب وهو مفتوح أمامك.",
  "site/src/screens/prompts.Say.about_scans: Each page gets one scan, and scan 1 is page 1r.": "لكل صفحة صورة واحدة، والصورة 1 هي الصفحة 1و.",
  "site/src/screens/prompts.Say.about_strip: The text jumps somewhere. These are in the order they were shot, and only rectos carry a number.": "ينقطع النص في موضع ما. الصور بترتيب التقاطها، ولا يحمل رقمًا إلا وجه الورقة.",
  "site/src/screens/prompts.Say.both_sides: Both {recto} and {verso}": "{recto} مع {verso}",
  "site/src/screens/prompts.Say.camera: The {hand, select, left {left} other {right}} camera didn't fire. Which scan is missing?": "لم تعمل الكاميرا {hand, select, left {اليسرى} other {اليمنى}}. أي صورة تنقص؟",
  "site/src/screens/prompts.Say.faced_when_new: When the book was new, what faced page {page}?": "حين كان الكتاب جديدًا، ماذا كان يقابل الصفحة {page}؟",
  "site/src/screens/prompts.Say.facing_scan: Which scan faces scan {scan}?": "أي صورة تقابل الصورة {scan}؟",
  "site/src/screens/prompts.Say.join: Which leaf shares a sheet with leaf {leaf}?": "أي ورقة تشترك في فرخ واحد مع الورقة {leaf}؟",
  "site/src/screens/prompts.Say.join_by_scan: Which leaf shares a sheet with the leaf in scan {scan}?": "أي ورقة تشترك في فرخ واحد مع الورقة التي في الصورة {scan}؟",
  "site/src/screens/prompts.Say.loose_sheet: Leaf {leaf} wasn't scanned. Which other scans are missing?": "لم تُصوَّر الورقة {leaf}. أي صور أخرى تنقص؟",
  "site/src/screens/prompts.Say.lost_leaf: A leaf that's now lost": "ورقة مفقودة الآن",
  "site/src/screens/prompts.Say.missing_number: Scan {scan} is missing. What has to be shot again?": "الصورة {scan} ناقصة. ما الذي يجب إعادة تصويره؟",
  "site/src/screens/prompts.Say.no_leaf: No leaf": "ولا ورقة",
  "site/src/screens/prompts.Say.nothing_missing: None": "لا شيء",
  "site/src/screens/prompts.Say.opening: What faces page {page}, and on which side?": "ماذا يقابل الصفحة {page}، وفي أي جهة؟",
  "site/src/screens/prompts.Say.page: Page {page}": "الصفحة {page}",
  "site/src/screens/prompts.Say.pair: {left} on the left, {right} on the right": "{left} على اليسار، {right} على اليمين",
  "site/src/screens/prompts.Say.scan: Scan {scan}": "الصورة {scan}",
  "site/src/screens/prompts.Say.strip: Which scan is missing from this run?": "أي صورة تنقص من هذه السلسلة؟",
  "site/src/screens/question_stage.Say.again: Unfold again": "افتحها مرة أخرى",
  "site/src/screens/question_stage.Say.mirrored: As if read the other way. The same leaves are joined.": "كأنها تُقرأ بالاتجاه الآخر. الأوراق المتصلة هي نفسها.",
  "site/src/screens/question_stage.Say.stays_shut: The quire stays shut until you answer.": "تبقى الكراسة مغلقة حتى تجيب.",
  "site/src/screens/repair_tools.Say.add: Add a leaf after {leaf}": "أضف ورقة بعد {leaf}",
  "site/src/screens/repair_tools.Say.cut: Cut out leaf {leaf}": "اقطع الورقة {leaf}",
  "site/src/screens/repair_tools.Say.locked: These tools unlock once you're secure on regular quires in the drill.": "تُتاح هذه الأدوات بعد أن تتقن الكراسات المنتظمة في التدريب.",
  "site/src/screens/repair_tools.Say.mend: Make it regular": "اجعلها منتظمة",
  "site/src/screens/repair_tools.Say.title: Lost and added leaves": "الأوراق المفقودة والمضافة",
  "site/src/screens/repair_tools.Say.unlocked: A lost leaf is dashed, and an added one is blue. Each leaves a stub at the fold.": "الورقة المفقودة بخط متقطع، والمضافة زرقاء. ولكل منهما عقب عند الطية.",
  "site/src/screens/scan_check.Say.complete: The book is complete. Every scan is named just once.": "الكتاب كامل. لكل صورة اسم واحد فقط.",
  "site/src/screens/scan_check.Say.cover: Scan {scan}: a cover or flyleaf": "الصورة {scan}: غلاف أو ورقة وقاية",
  "site/src/screens/scan_check.Say.first_counted: These count for no scan. The first name that did count is:": "لا تُحتسب هذه لأي صورة. وأول اسم احتُسب هو:",
  "site/src/screens/scan_check.Say.how: Paste one name to a line, in any order. Without its extension, each ends in a scan's number, as in <code>MS7_0041.tif</code>, or in a page, as in <code>MS7_019v.tif</code>.": "الصق اسمًا واحدًا في كل سطر، بأي ترتيب. ينتهي الاسم، دون امتداده، برقم صورة مثل <code>MS7_0041.tif</code>، أو بصفحة مثل <code>MS7_019v.tif</code>.",
  "site/src/screens/scan_check.Say.limit: Names can't show what's in a picture. If the numbers ran on past a skipped page, it's the last scans that seem missing.": "الأسماء لا تكشف ما في الصورة. فإذا استمر الترقيم بعد صفحة متروكة، بدت الصور الأخيرة هي الناقصة.",
  "site/src/screens/scan_check.Say.missing: Missing scans: {count}": "الصور الناقصة: {count}",
  "site/src/screens/scan_check.Say.names: File names": "أسماء الملفات",
  "site/src/screens/scan_check.Say.one_set: Paste one set of images at a time, since Desk can't tell which set is the correct one.": "الصق مجموعة واحدة من الصور في كل مرة، فالمكتب لا يعرف أي المجموعات هي الصحيحة.",
  "site/src/screens/scan_check.Say.opening: The opening of {earlier} and {later} was skipped.": "لم تُصوَّر الصفحتان المتقابلتان {earlier} مع {later}.",
  "site/src/screens/scan_check.Say.page: Scan {scan}: page {page}, on the {hand, select, left {left} other {right}}": "الصورة {scan}: الصفحة {page}، على {hand, select, left {اليسار} other {اليمين}}",
  "site/src/screens/scan_check.Say.pattern: A name's pattern is all that comes before its final number or page, together with its extension. Capitals from <code>A</code> to <code>Z</code> don't matter. Among the lines that name something in this book, only those with the commonest pattern count. In a tie, it's the one pasted first.": "نمط الاسم هو كل ما يسبق الرقم أو الصفحة في آخره، مع امتداده. ولا فرق بين الحروف الكبيرة والصغيرة من <code>A</code> إلى <code>Z</code>. ومن الأسطر التي تسمّي شيئًا في هذا الكتاب، لا يُحتسب إلا ما جاء على النمط الأكثر تكرارًا. وعند التعادل يُعتمد النمط الذي لُصق أولًا.",
  "site/src/screens/scan_check.Say.repeats: Named more than once: {count}": "صور لها أكثر من اسم: {count}",
  "site/src/screens/scan_check.Say.sheet: The sheet of leaves {leaf} and {other} wasn't scanned.": "لم يُصوَّر فرخ الورقتين {leaf} و{other}.",
  "site/src/screens/scan_check.Say.strays: Nothing in this book: {count}": "أسماء ليست من هذا الكتاب: {count}",
  "site/src/screens/scan_check.Say.title: Check your scans": "راجع صورك",
  "site/src/screens/scan_check.Say.unlike: Unlike the others: {count}": "أسماء تخالف البقية: {count}",
  "site/src/screens/scan_strip.Say.missing: Missing": "ناقصة",
  "site/src/screens/scan_strip.Say.numbered: A page with the number {leaf}": "صفحة عليها الرقم {leaf}",
  "site/src/screens/scan_strip.Say.unnumbered: A page with no number": "صفحة بلا رقم",
  "site/src/screens/shot_list.Say.added: Alone: added": "مفردة: مضافة",
  "site/src/screens/shot_list.Say.check: Check files": "راجع الملفات",
  "site/src/screens/shot_list.Say.cover: Cover or flyleaf": "غلاف أو ورقة وقاية",
  "site/src/screens/shot_list.Say.hand: {hand, select, left {Left} other {Right}}": "{hand, select, left {اليسار} other {اليمين}}",
  "site/src/screens/shot_list.Say.join: Joined to": "تتصل بـ",
  "site/src/screens/shot_list.Say.leaves: Leaves": "الأوراق",
  "site/src/screens/shot_list.Say.lost_after: {count, plural, one {One leaf is} other {# leaves are}} lost after {page}.": "{count, plural, one {فُقدت ورقة واحدة} two {فُقدت ورقتان} few {فُقدت # أوراق} other {فُقدت # ورقة}} بعد {page}.",
  "site/src/screens/shot_list.Say.lost_before: {count, plural, one {One leaf is} other {# leaves are}} lost before {page}.": "{count, plural, one {فُقدت ورقة واحدة} two {فُقدت ورقتان} few {فُقدت # أوراق} other {فُقدت # ورقة}} قبل {page}.",
  "site/src/screens/shot_list.Say.lost_between: {count, plural, one {One leaf is} other {# leaves are}} lost between {before} and {after}.": "{count, plural, one {فُقدت ورقة واحدة} two {فُقدت ورقتان} few {فُقدت # أوراق} other {فُقدت # ورقة}} بين {before} وبين {after}.",
  "site/src/screens/shot_list.Say.page: Page": "الصفحة",
  "site/src/screens/shot_list.Say.partner: Leaf {leaf}": "الورقة {leaf}",
  "site/src/screens/shot_list.Say.partner_lost: Alone: partner lost": "مفردة: فُقدت قرينتها",
  "site/src/screens/shot_list.Say.pick: Scan {scan}": "الصورة {scan}",
  "site/src/screens/shot_list.Say.print: Print the list": "اطبع القائمة",
  "site/src/screens/shot_list.Say.quire: Quire": "الكراسة",
  "site/src/screens/shot_list.Say.quires: Quires": "الكراسات",
  "site/src/screens/shot_list.Say.scan: Scan": "الصورة",
  "site/src/screens/shot_list.Say.scans: Scans": "الصور",
  "site/src/screens/shot_list.Say.side: Side": "الجهة",
  "site/src/screens/shot_list.Say.title: The shot list": "قائمة التصوير",
  "site/src/screens/summary.Say.coming: Your next manuscript": "مخطوطك التالي",
  "site/src/screens/summary.Say.correction: Answer: {answer}": "الإجابة: {answer}",
  "site/src/screens/summary.Say.finished: Manuscript {number} is finished": "انتهى المخطوط {number}",
  "site/src/screens/summary.Say.one_change: You're secure on regular quires, so one of its quires has a leaf lost or added.": "أتقنت الكراسات المنتظمة، ففي إحدى كراساته ورقة مفقودة أو مضافة.",
  "site/src/screens/summary.Say.open_next: Open the next manuscript": "افتح المخطوط التالي",
  "site/src/screens/summary.Say.other_side: It opens from the other side, and is read from {direction, select, right_to_left {right to left} other {left to right}}.": "يُفتح من الجهة الأخرى، ويُقرأ {direction, select, right_to_left {من اليمين إلى اليسار} other {من اليسار إلى اليمين}}.",
  "site/src/screens/summary.Say.same_side: You opened this one from the wrong side, so the next is read the same way, with two extra questions on left and right.": "فتحت هذا المخطوط من الجهة الخطأ، فالتالي يُقرأ بالاتجاه نفسه، وفيه سؤالان إضافيان عن اليمين واليسار.",
  "site/src/screens/summary.Say.score: {right} of {count} correct": "الصحيح: {right} من {count}",
  "site/src/screens/summary.Say.thin: You mixed up pages and leaves, so the next has thin quires, and two extra questions on scan numbers.": "خلطت بين الصفحات والأوراق، فكراسات التالي رقيقة، وفيه سؤالان إضافيان عن أرقام الصور.",
  "site/src/screens/summary.Say.two_changes: You're secure on irregular quires too, so one of its quires has both a lost leaf and an added one.": "أتقنت غير المنتظمة أيضًا، ففي إحدى كراساته ورقة مفقودة وأخرى مضافة.",
  "site/src/screens/summary.Say.was_missed: Missed": "خطأ",
  "site/src/screens/summary.Say.was_right: Correct": "صحيح",
  "site/src/screens/workbench.Say.apart: Pulled apart": "مفككة",
  "site/src/screens/workbench.Say.faces: Faces {page}": "تقابل {page}",
  "site/src/screens/workbench.Say.fanned: Fanned": "مروحة",
  "site/src/screens/workbench.Say.intro: Pick any leaf in the row under the quire. Nothing here is scored.": "اختر أي ورقة من الصف تحت الكراسة. لا درجات هنا.",
  "site/src/screens/workbench.Say.joined: Leaf {leaf} joins leaf {other}": "الورقة {leaf} تتصل بالورقة {other}",
  "site/src/screens/workbench.Say.looks: How to show the quire": "طريقة عرض الكراسة",
  "site/src/screens/workbench.Say.open: Open": "مفتوحة",
  "site/src/screens/workbench.Say.outside: On the outside": "في الخارج",
  "site/src/screens/workbench.Say.page_facts: Scan {scan}, on the {hand, select, left {left} other {right}}": "الصورة {scan}، على {hand, select, left {اليسار} other {اليمين}}",
  "site/src/screens/workbench.Say.sheets: Sheets": "الأفرخ",
  "site/src/screens/workbench.Say.single: Leaf {leaf} joins no other": "الورقة {leaf} لا تتصل بغيرها",
  "site/src/screens/workbench.Say.title: Workbench": "طاولة العمل",
  "site/src/screens/workbench.Say.totals: Sheets: {sheets} · Leaves: {leaves} · Pages: {pages}": "الأفرخ: {sheets} · الأوراق: {leaves} · الصفحات: {pages}",
  "site/src/words.Say.left_to_right: Left to right": "من اليسار",
  "site/src/words.Say.recto: {leaf}r": "{leaf}و",
  "site/src/words.Say.right_to_left: Right to left": "من اليمين",
  "site/src/words.Say.verso: {leaf}v": "{leaf}ظ",
  "text: (what you haven't saved will be lost)": "(سيضيع ما لم تحفظه)",
  "text: A change wasn't kept, because its item has been closed, replaced or removed.": "لم يُحفظ أحد التغييرات، لأن العنصر الخاص به أُغلق أو استُبدل أو حُذف.",
  "text: Cancel": "إلغاء",
  "text: Dismiss": "إغلاق",
  "text: OK": "حسنًا",
  "text: Reload": "إعادة التحميل",
  "text: Something went wrong.": "حدث خطأ ما.",
  "text: That could be two numbers. Write {whole} or {decimal}.": "يحتمل هذا عددين. اكتب {whole} أو {decimal}.",
  "text: This browser is too old for this page, so parts of it may not work.": "هذا المتصفح قديم، وقد لا تعمل بعض أجزاء الصفحة.",
  "text: This isn't valid.": "هذا غير صالح.",
  "text: This page changed before you could answer “{text}”": "تغيّرت الصفحة قبل أن تجيب عن «{text}»",
  "text: This page did not load fully.": "لم يكتمل تحميل الصفحة.",
  "text: This page has changed, and your text may not have been saved. You had typed: “{text}”": "تغيّرت الصفحة، وربما لم يُحفظ نصك. كنت قد كتبت: «{text}»",
  "text: Your changes couldn't be saved on this device.": "تعذّر حفظ تغييراتك على هذا الجهاز."
}
