// Where to find each rule that README.md calls proved. This module is only here for its proofs.
//
// A rule about one call is a claim at the top of that function. Any other is a law, in one of this
// module's two files of laws. Their terms are defined in rules.stet and stream_rules.stet, those
// about shapes in shape_spec.stet, and those about sorting in value_spec.stet.
//
// The records                   `fold` (rowfold.stet), `Folder.finish` (folder.stet), the methods
//                               that find by name (record.stet), `push_once_and_twice`
//                               (record_laws.stet)
// No invented children          `no_child_is_invented` (record_laws.stet)
// Single children               `have_single_children`, as claimed by `fold`, `Folder.finish` and
//                               the methods of Stream (stream.stet)
// Lists of values               `value_list_has_each_child_once` (record_laws.stet)
// Refused shapes                `Shape.fits`, as claimed by `fold`, `Folder.new` and `Stream.new`
// Refused rows                  `Folder.push` (folder.stet), `fold`
// A Stream, in any order        `Stream`, `Stream.push`, `Stream.finish` (stream.stet)
// Taking a parent               `Stream.take_parent` (stream.stet), `taking_matches_finishing`,
//                               `accepted_and_given` (stream_laws.stet)
// No parent in two pieces       `streamed_parents`, `streamed_in_own_order`, `repeat_ends_parent`
//                               (stream_laws.stet)
// Streaming matches folding     `streamed`, `stream_matches_fold` (stream_laws.stet)
// Floats                        `Value.of_float` (value.stet), `float_reads_back`
//                               (record_laws.stet)
// What's assumed of decimals    `sorting_assumes_no_more` (value_spec.stet)

part record_laws, stream_laws, stream_lemmas, stream_rules

import ../rowfold
import ./folder { Folder }
import ./record { Record }
import ./row_error { RowError }
import ./rules { Row, cells, contradicts, is_fold, keys_of, may_follow }
import ./shape as shapes { Shape, ShapeError, has_no_repeats }
import ./stream { Stream, is_rising, listed }
import ./value { Value, is_sortable, key_sorts_before }
